import ./helpers { memory_after }

test "a diff tells a changed byte from its neighbors" {
  diff = Diff(memory_after([]), memory_after(["write 0x20FF 01", "write 0x3000 00"]))
  expect diff.changed_pages == [0x20]
  expect diff.touches([Span { start: 0x20FE, size: 2 }])
  expect not diff.touches([Span { start: 0x20FE, size: 1 }, Span { start: 0x2100, size: 9 }])
}

test "a bank switch changes only the bytes in which the two banks differ" {
  diff = Diff(memory_after(["bank 0 1"]), memory_after(["bank 0 2", "write 0x9F00 01"]))
  expect diff.changed_pages == [0x9F]
}

test "filling an empty window changes all of it" {
  diff = Diff(memory_after([]), memory_after(["bank 3 0"]))
  expect diff.changed_pages == List.filled_by(32, page => 0xE0 + page)
}
