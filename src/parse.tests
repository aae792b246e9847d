import ./helpers { collect }

test "an emulator's lines" {
  write = Write { start: 0xFFFE, bytes: [0x0A, 0xFF] }
  expect emulator_line("write 0xFFFE 0aFF") == :event(:write(write))
  expect emulator_line("bank 3 63") == :event(:switch_bank(3, 63))
  expect emulator_line("bank 0 none") == :event(:switch_bank(0, none))
  expect emulator_line(" frame  120 ") == :end_frame(120)
}

test "an emulator's line that's malformed or out of range is refused" {
  writes = ["write 0xFFFF 0102", "write 0x10000 01", "write -1 01", "write 0x2000 1", "write 8192"]
  others = ["", "bank 4 0", "bank 0 64", "bank 0", "frame", "frame 0x", "frame 9223372036854775808"]
  for line in writes { expect emulator_line(line) is none }
  for line in others { expect emulator_line(line) is none }
}

test "a shape that's malformed or out of range is refused" {
  for text in ["", "u24", "U8", "u8:", "u8:8", "u16:5-4", "u32:0-32"] { expect shape(text) is none }
  for text in ["u8[]", "u8[0]", "u8[2", "u8[2]:1", "u16[32769]"] { expect shape(text) is none }
}

test "a chain has an offset for each pointer" {
  expect chain("8192") == Chain { view: none, base: 0x2000, offsets: [] }
  expect chain("[[[0x2000]+0x10]]-2") == Chain { view: none, base: 0x2000, offsets: [16, 0, -2] }
  expect chain("{"[".repeat(16)}1{"]".repeat(16)}") is not none
}

test "a chain that's malformed or out of range is refused" {
  for text in ["", "[]", "[1", "1]", "[1]2", "[1]+", "[1]+-2", "[1]+[2]"] {
    expect chain(text) is none
  }

  for text in ["0x10000", "[1]+0x10000", "[1]-0x10000"] { expect chain(text) is none }
  expect chain("{"[".repeat(17)}1{"]".repeat(17)}") is none
}

test "an address may begin with a bank" {
  expect chain("0:0x8000") == Chain { view: 0, base: 0x8000, offsets: [] }
  expect chain("0x3F:[0x2000]+4") == Chain { view: 63, base: 0x2000, offsets: [4] }
  expect chain("9:{"[".repeat(16)}1{"]".repeat(16)}") is not none
}

test "any other colon in an address is refused" {
  for bank in ["", "64", "0x40", "-1", "+1", "0x", "none", "[9]", "9:9", "9:", "9".repeat(20)] {
    expect chain("{bank}:0x8000") is none
  }

  for text in [":", "9:", "9:1:", "[9:1]", "9:[9:1]", "[1]+9:2", "[1]:9", "9:0x10000"] {
    expect chain(text) is none
  }
}

test "every write and bank switch can be sent" (event: Event) {
  line = match event {
    :write(Write { start, bytes }) => "write 0x{start.hex(4)} {codec.hex(bytes)}"
    :switch_bank(window, some(bank)) => "bank {window} {bank}"
    :switch_bank(window, none) => "bank {window} none"
  }

  if event is :write(Write { bytes: [], .. }) {
    expect emulator_line(line) is none
  } else {
    expect emulator_line(line) == :event(event)
  }
}

fn written_shape(wanted: Shape) -> Text {
  Shape { word_size, is_signed, low_bit, high_bit, count } = wanted
  "{if is_signed { "i" } else { "u" }}{8 * word_size}:{low_bit}-{high_bit}[{count}]"
}

fn written_chain(wanted: Chain) -> Text {
  var address = "{wanted.base}"
  for step in wanted.offsets {
    address = "[{address}]{if step < 0 { "-" } else { "+" }}0x{step.abs().hex(1)}"
  }

  if wanted.view is some(bank) { "{bank}:{address}" } else { address }
}

fn written_query(wanted: Query) -> Text {
  "{written_shape(wanted.shape)} {written_chain(wanted.chain)}"
}

test "every query can be asked for" (query: Query) {
  expect request("watch x {written_query(query)}") == :watch("x", :plain(query))
}

test "every collection can be asked for" (wanted: Collection) {
  (kind, count) = match wanted.layout {
    :array(given) => ("array", given)
    :table(given) => ("table", given)
    :list => ("list", none)
  }

  fields = wanted.fields.map(field => "{written_shape(field.shape)}@{field.offset}").join(",")
  var text = "{kind} {written_chain(wanted.chain)} {wanted.step} {wanted.limit} {fields}"
  if count is some(query) { text.add(" {written_query(query)}") }
  expect request("collect x {text}") == :watch("x", :collection(wanted))
}

test "a collection's numbers may be at either end of their ranges" {
  expect collect("list 0 0 1 u8@0") succeeds
  expect collect("table 0xFFFF 0xFFFF 0x400 {"u8[65536]@0xFFFF,".repeat(15)}u8@65535") succeeds
  expect collect("array 0 0 1 u8@0 {each("u32", "u8:0-3", "u16[1]")} [0]+1") succeeds
}

test "a collection's bad shape is reported, even if an address is bad too" {
  at = each("0x2000", "[0x2000")
  for kind in ["Array", "tree"] {
    expect collect("{kind} {at} 1 1 u8@0 u8 {at}") fails :bad_shape
  }

  for sizes in ["-1 1", "65536 1", "x 1", "1 0", "1 1025", "1 +1"] {
    expect collect("array {at} {sizes} u8@0 u8 {at}") fails :bad_shape
  }

  malformed = ["u8", "u8@", "@0", "u7@0", "u8@-1", "u8@65536", "u8@0@0", "u8@0,", ",u8@0", ","]
  for fields in malformed {
    expect collect("table {at} 1 1 {fields} u8 {at}") fails :bad_shape
  }

  expect collect("list {at} 1 1 {"u8@0,".repeat(16)}u8@0") fails :bad_shape
  for count in ["i8", "i8:0-3", "u8[2]", "u7", "u8@0"] {
    expect collect("array {at} 1 1 u8@0 {count} {at}") fails :bad_shape
  }

  expect collect("list {at} 1 1 u8@0 u8 {at}") fails :bad_shape
}

test "a collect's number of words is checked first, and then its name" {
  for count in 2..12 {
    line = "collect n/a" + " ?".repeat(count - 2)
    if count is 7 | 9 {
      expect request(line) fails :bad_name
    } else {
      expect request(line) fails :bad_command
    }
  }
}

test "either of a collection's addresses may be the bad one" {
  expect collect("list 0x10000 1 1 u8@0") fails :bad_address
  expect collect("array [0 1 1 u8@0 u8 0") fails :bad_address
  expect collect("table 0 1 1 u8@0 u8 [0") fails :bad_address
}

test "the largest arrays, addresses and offsets are accepted" {
  for text in ["u8[65536]", "i16[32768]", "u32:31[16384]"] {
    expect shape(text)?.byte_count() == 65_536
  }

  expect chain("[[0xFFFF]+0xFFFF]-0xFFFF")
    == Chain { view: none, base: 0xFFFF, offsets: [0xFFFF, -0xFFFF] }
}

test "a name has up to 64 letters, digits, underscores, dots and hyphens" {
  var allowed = ""
  for code in 0..=255 {
    name = "a{Char(u8(code))}b"
    parsed = request("unwatch {name}") catch _ { continue }
    expect parsed == :unwatch(name)
    allowed.push_char(Char(u8(code)))
  }

  expect allowed == "-.0123456789ABCDEFGHIJKLMNOPQRSTUVWXYZ_abcdefghijklmnopqrstuvwxyz"
  expect request("unwatch {"n".repeat(64)}") == :unwatch("n".repeat(64))
  expect request("unwatch {"n".repeat(65)}") fails :bad_name
}
