import ./helpers { collect, memory_after }

fn read_after(lines: [Str], text: Str) -> Reading {
  collect(text).walk(memory_after(lines)).reading
}

test "a row has its fields in the order given, even if they overlap" {
  expect read_after(["write 0x3000 0102FF"], "array 0x3000 0 2 i8@2,u8[2]@0,u16@0")
    == :rows([[-1, 1, 2, 0x201], [-1, 1, 2, 0x201]], :all)
}

test "only a row's fields have to be in valid memory, and all of them do" {
  game = ["write 0x2000 0010FF7F", "write 0x3000 07", "bank 1 0", "write 0xA000 08"]
  expect read_after(game, "table 0x2000 2 2 u8@0x2000") == :rows([[7], none], :all)
  expect read_after(game, "table 0x2000 2 2 u8@0x2001,u8@0") == :rows([none, [8, 0]], :all)
}

test "a table's pointer that's null or half valid breaks just its own row" {
  expect read_after(["write 0x7FFB 0000010001"], "table 0x7FFB 2 3 u8@0x3000")
    == :rows([none, [0], none], :all)
}

test "no slot, field or link wraps around" {
  game = ["bank 3 0", "write 0x2000 FFFF", "write 0x2FFF 0040", "write 0xFFFF 09"]
  expect read_after(game, "array 0xFFFF 0x3000 2 u8@0") == :rows([[9], none], :all)
  expect read_after(game, "table 0xFFFF 0x3000 2 u8@0") == :rows([none, none], :all)
  expect read_after(game, "table 0x2000 0 1 u8@0x3000") == :rows([none], :all)
  expect read_after(game, "list 0x2000 0x3000 2 u8@0") == :rows([[9]], :broken)
}

test "a count gives the size, up to the limit" {
  text = "array 0x3000 1 2 u8@0 u32 0x2000"
  expect read_after([], text) == :rows([], :all)
  expect read_after(["write 0x2000 02"], text) == :rows([[0], [0]], :all)
  expect read_after(["write 0x2000 03"], text) == :rows([[0], [0]], :more)
  expect read_after(["write 0x2000 FFFFFFFF"], text) == :rows([[0], [0]], :more)
}

test "a collection is broken by its count or its first byte, even if it would have no rows" {
  expect read_after([], "array 0x3000 1 2 u8@0 u16 0x7FFF") == :broken
  expect read_after([], "table 0x3000 1 2 u8@0 u8 [0x2000]+0x3000") == :broken
  expect read_after([], "array 0x1FFF 1 2 u8@1") == :broken
  expect read_after([], "array 0x8000 1 2 u8@0 u8 0x2000") == :broken
  expect read_after([], "list 0x8000 0 2 u8@0") == :broken
  expect read_after([], "list 0x7FFF 0 2 u8@0") == :rows([], :broken)
}

test "a list goes on past a broken row" {
  expect read_after(["write 0x2000 FE7F", "write 0x7FFE 0030"], "list 0x2000 0 9 u8@2")
    == :rows([none, [0]], :all)
}

test "a list loops when it comes back to a row, and not to its head" {
  expect read_after(["write 0x2000 003001", "write 0x3000 002002"], "list 0x2000 0 9 u8@2")
    == :rows([[2], [1]], :loop)
}

test "a full list whose next pointer is missing ends broken" {
  expect read_after(["write 0x2000 FF7F"], "list 0x2000 0 1 u8@0") == :rows([[0]], :broken)
}

test "a walk depends on its chains, its pointers and its fields, and on nothing past 0xFFFF" {
  memory = memory_after(["write 0x2000 003002", "write 0x3000 0040"])
  walk = collect("table [0x2000] 0xFFFF 9 u32@4 u8 0x2002").walk(memory)
  expect walk.spans.map(span => (Int(span.start), span.size))
    == [(0x2000, 2), (0x3000, 1), (0x2002, 1), (0x3000, 2), (0x4004, 4)]
}
