import ./helpers { memory_after, query_of }

fn Walk.places(self) -> List<(Int, Int)> { @spans.map(span => (Int(span.start), span.size)) }

test "a walk follows each pointer, and notes the bytes that it read" {
  memory = memory_after(["write 0x2000 0030", "write 0x3008 0240", "write 0x4000 070809"])
  walk = query_of("u8[3]", "[[0x2000]+8]-2").walk(memory)
  expect walk.reading == :value([7, 8, 9])
  expect walk.places() == [(0x2000, 2), (0x3008, 2), (0x4000, 3)]
}

test "a chain that stops in an empty window depends on the bytes that are missing" {
  walk = query_of("u8", "[[[0x2000]]]").walk(memory_after(["write 0x2000 0080"]))
  expect walk.reading == :broken
  expect walk.places() == [(0x2000, 2), (0x8000, 2)]
}

test "a null pointer is broken, even if its offset reaches valid memory" {
  expect query_of("u8", "[0x2000]+0x3000").walk(memory_after([])).reading == :broken
}

test "a pointer that's only half in valid memory is broken" {
  expect query_of("u8", "[0x7FFF]+0x3000").walk(memory_after(["write 0x7FFF 01"])).reading
    == :broken
}

test "addresses don't wrap around at either end" {
  memory = memory_after(["bank 3 0", "write 0x2000 FFFF0100"])
  expect query_of("u8", "[0x2000]").walk(memory).reading == :value([0])
  expect query_of("u16", "[0x2000]").walk(memory).reading == :broken
  expect query_of("u8", "[0x2000]+0x3000").walk(memory).reading == :broken
  expect query_of("u8", "[0x2002]-2").walk(memory).reading == :broken
}

test "a pointer may point to itself" {
  memory = memory_after(["write 0x2000 0020"])
  expect query_of("u16", "[[[0x2000]]]").walk(memory).reading == :value([0x2000])
}
