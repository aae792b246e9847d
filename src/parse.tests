test "an emulator's lines" {
  write = Write { start: 0xFFFE, bytes: [0x0A, 0xFF] }
  expect emulator_line("write 0xFFFE 0aFF") == :event(:write(write))
  expect emulator_line("bank 3 63") == :event(:switch_bank(3, 63))
  expect emulator_line("bank 0 none") == :event(:switch_bank(0, none))
  expect emulator_line(" frame  120 ") == :end_frame(120)
}

test "an emulator's line that's malformed or out of range is refused" {
  writes = ["write 0xFFFF 0102", "write 0x10000 01", "write -1 01", "write 0x2000 1", "write 8192"]
  others = ["", "bank 4 0", "bank 0 64", "bank 0", "frame", "frame 0x", "frame 9223372036854775808"]
  for line in writes { expect emulator_line(line) is none }
  for line in others { expect emulator_line(line) is none }
}

test "a shape that's malformed or out of range is refused" {
  for text in ["", "u24", "U8", "u8:", "u8:8", "u16:5-4", "u32:0-32"] { expect shape(text) is none }
  for text in ["u8[]", "u8[0]", "u8[2", "u8[2]:1", "u16[32769]"] { expect shape(text) is none }
}

test "a chain has an offset for each pointer" {
  expect chain("8192") == Chain { base: 0x2000, offsets: [] }
  expect chain("[[[0x2000]+0x10]]-2") == Chain { base: 0x2000, offsets: [16, 0, -2] }
  expect chain("{"[".repeat(16)}1{"]".repeat(16)}") is not none
}

test "a chain that's malformed or out of range is refused" {
  for text in ["", "[]", "[1", "1]", "[1]2", "[1]+", "[1]+-2", "[1]+[2]"] {
    expect chain(text) is none
  }

  for text in ["0x10000", "[1]+0x10000", "[1]-0x10000"] { expect chain(text) is none }
  expect chain("{"[".repeat(17)}1{"]".repeat(17)}") is none
}

test "every write and bank switch can be sent" (event: Event) {
  line = match event {
    :write(Write { start, bytes }) => "write 0x{start.hex(4)} {codec.hex(bytes)}"
    :switch_bank(window, some(bank)) => "bank {window} {bank}"
    :switch_bank(window, none) => "bank {window} none"
  }

  if event is :write(Write { bytes: [], .. }) {
    expect emulator_line(line) is none
  } else {
    expect emulator_line(line) == :event(event)
  }
}

test "every query can be asked for" (query: Query) {
  Shape { word_size, is_signed, low_bit, high_bit, count } = query.shape
  shape_text = "{if is_signed { "i" } else { "u" }}{8 * word_size}:{low_bit}-{high_bit}[{count}]"
  var address = "{query.chain.base}"
  for step in query.chain.offsets {
    address = "[{address}]{if step < 0 { "-" } else { "+" }}0x{step.abs().hex(1)}"
  }

  expect request("watch x {shape_text} {address}") == :watch("x", query)
}

test "the largest arrays, addresses and offsets are accepted" {
  for text in ["u8[65536]", "i16[32768]", "u32:31[16384]"] {
    expect shape(text)?.byte_count() == 65_536
  }

  expect chain("[[0xFFFF]+0xFFFF]-0xFFFF") == Chain { base: 0xFFFF, offsets: [0xFFFF, -0xFFFF] }
}

test "a name has up to 64 letters, digits, underscores, dots and hyphens" {
  var allowed = ""
  for code in 0..=255 {
    name = "a{Char(u8(code))}b"
    parsed = request("unwatch {name}") catch _ { continue }
    expect parsed == :unwatch(name)
    allowed.push_char(Char(u8(code)))
  }

  expect allowed == "-.0123456789ABCDEFGHIJKLMNOPQRSTUVWXYZ_abcdefghijklmnopqrstuvwxyz"
  expect request("unwatch {"n".repeat(64)}") == :unwatch("n".repeat(64))
  expect request("unwatch {"n".repeat(65)}") fails :bad_name
}
