import ./helpers { memory_after }
import ./parse

fn read_as(text: Str, start: Target) -> List<Int>? {
  shape = parse.shape(text) else panic("not a shape")
  shape.read(memory_after(["write 0x7FFC 3412FE80"]), none, start)
}

test "words are little-endian, and signed ones are two's complement" {
  expect read_as("u8[4]", 0x7FFC) == [0x34, 0x12, 0xFE, 0x80]
  expect read_as("i8[4]", 0x7FFC) == [0x34, 0x12, -2, -128]
  expect read_as("u16[2]", 0x7FFC) == [0x1234, 0x80FE]
  expect read_as("i16", 0x7FFE) == [-32514]
  expect read_as("u32", 0x7FFC) == [0x80FE_1234]
  expect read_as("i32", 0x7FFC) == [-0x7F01_EDCC]
}

test "a bit field counts from the lowest bit, and may be signed or cross a byte" {
  expect read_as("u8:7[4]", 0x7FFC) == [0, 0, 1, 1]
  expect read_as("u16:4-11", 0x7FFC) == [0x23]
  expect read_as("i8:0-3[3]", 0x7FFC) == [4, 2, -2]
  expect read_as("i32:31", 0x7FFC) == [-1]
}

test "nothing is read if any byte is outside valid memory" {
  expect read_as("u8[5]", 0x7FFC) is none
  expect read_as("u16:0", 0x7FFF) is none
  expect read_as("u16", 0x1FFF) is none
}

test "a field is the sum of its bits" (shape: Shape, word: u32) {
  var total = 0
  for bit in shape.low_bit..=shape.high_bit {
    worth = Int(word) / 2.pow(bit) % 2 * 2.pow(bit - shape.low_bit)
    total += if shape.is_signed and bit == shape.high_bit { -worth } else { worth }
  }

  expect shape.field(word) == total
}
