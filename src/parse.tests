test "an emulator's lines" {
  write = Write { start: 0xFFFE, bytes: [0x0A, 0xFF] }
  expect emulator_line("write 0xFFFE 0aFF") == :event(:write(write))
  expect emulator_line("bank 3 63") == :event(:switch_bank(3, 63))
  expect emulator_line("bank 0 none") == :event(:switch_bank(0, none))
  expect emulator_line(" frame  120 ") == :end_frame(120)
}

test "an emulator's line that's malformed or out of range is refused" {
  writes = ["write 0xFFFF 0102", "write 0x10000 01", "write -1 01", "write 0x2000 1", "write 8192"]
  others = ["", "bank 4 0", "bank 0 64", "bank 0", "frame", "frame 0x", "frame 9223372036854775808"]
  for line in writes { expect emulator_line(line) is none }
  for line in others { expect emulator_line(line) is none }
}

test "a shape that's malformed or out of range is refused" {
  for text in ["", "u24", "U8", "u8:", "u8:8", "u16:5-4", "u32:0-32"] { expect shape(text) is none }
  for text in ["u8[]", "u8[0]", "u8[2", "u8[2]:1", "u16[32769]"] { expect shape(text) is none }
}

test "a chain has an offset for each pointer" {
  expect chain("8192") == Chain { base: 0x2000, offsets: [] }
  expect chain("[[[0x2000]+0x10]]-2") == Chain { base: 0x2000, offsets: [16, 0, -2] }
  expect chain("{"[".repeat(16)}1{"]".repeat(16)}") is not none
}

test "a chain that's malformed or out of range is refused" {
  for text in ["", "[]", "[1", "1]", "[1]2", "[1]+", "[1]+-2", "[1]+[2]"] {
    expect chain(text) is none
  }

  for text in ["0x10000", "[1]+0x10000", "[1]-0x10000"] { expect chain(text) is none }
  expect chain("{"[".repeat(17)}1{"]".repeat(17)}") is none
}
