import ./helpers { memory_after }

test "a diff tells a changed byte from its neighbors" {
  diff = Diff(memory_after([]), memory_after(["write 0x20FF 01", "write 0x3000 00"]))
  expect diff.changed_pages.keys() == [0x20]
  expect diff.touches([Span { view: none, start: 0x20FE, size: 2 }])
  expect not diff.touches([
    Span { view: none, start: 0x20FE, size: 1 },
    Span { view: none, start: 0x2100, size: 9 },
  ])
}

test "a bank switch changes only the bytes in which the two banks differ" {
  game = ["bank 0 2", "write 0x9F00 01", "bank 0 1"]
  diff = Diff(memory_after(game), memory_after(game + ["bank 0 2"]))
  expect diff.changed_pages.keys() == [0x9F]
}

test "filling an empty window changes all of it" {
  diff = Diff(memory_after([]), memory_after(["bank 3 0"]))
  expect diff.changed_pages.keys() == List.filled_by(32, page => 0xE0 + page)
}

test "a write to a bank changes one page of that bank, which is the same through every window" {
  game = ["bank 1 63", "write 0xBFFF 01", "bank 1 none"]
  diff = Diff(memory_after([]), memory_after(game))
  for start in [0x9FFF, 0xBFFF, 0xDFFF, 0xFFFF] {
    expect diff.changed_pages.keys() == [page_behind(63, page_of(start))]
    expect diff.touches([Span { view: 63, start, size: each(1, 2) }])
    expect not diff.touches([Span { view: 63, start: start - 0x1FFF, size: 0x1FFF }])
    for view in [none, 62] { expect not diff.touches([Span { view, start, size: 1 }]) }
  }
}

test "a span is touched only by a change inside it, even at the ends of memory" {
  game = ["bank 3 0"]
  diff = Diff(memory_after(game), memory_after(game + ["write 0x2000 01", "write 0xFFFE 01"]))
  for (start, size) in [(-1, 0x2002), (0x2001, 0xDFFE), (0xFFFE, 9)] {
    expect diff.touches([Span { view: none, start, size }])
  }

  for (start, size) in [(-9, 2), (-1, 0x2001), (0x2001, 0xDFFD), (0xFFFF, 9), (0x10000, 1)] {
    expect not diff.touches([Span { view: none, start, size }])
  }
}
