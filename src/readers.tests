test "a name is found on each page that its spans reach, until it's removed" {
  spans = [
    Span { view: none, start: 0x20FF, size: 2 },
    Span { view: none, start: 0x2110, size: 0xF0 },
  ]
  var readers = Readers()
  readers.add("hp", spans)
  readers.add("x", spans[1..])
  expect readers.of_pages(Set<Int>.of([0x20])) == Set<Text>.of(["hp"])
  expect readers.of_pages(Set<Int>.of([0x21])) == Set<Text>.of(["hp", "x"])
  expect readers.of_pages(Set<Int>.of([0x1F, 0x22])).is_empty()

  readers.remove("hp", spans)
  expect readers.of_pages(Set<Int>.of([0x20, 0x21])) == Set<Text>.of(["x"])
  readers.remove("x", spans[1..])
  expect readers.by_page.is_empty()
}

test "a span that names a bank is found on that bank's pages and on work RAM's" {
  var readers = Readers()
  readers.add("low", [Span { view: 3, start: 0x7FFF, size: 2 }])
  readers.add("high", [Span { view: 3, start: 0xBFFF, size: 2 }])
  expect readers.of_pages(Set<Int>.of([0x7F])) == Set<Text>.of(["low"])
  expect readers.of_pages(Set<Int>.of([page_behind(3, 0x80)])) == Set<Text>.of(["low", "high"])
  expect readers.of_pages(Set<Int>.of([page_behind(3, 0x9F)])) == Set<Text>.of(["high"])
  expect readers.of_pages(Set<Int>.of([0x80, 0xBF, 0xC0, page_behind(4, 0x80)])).is_empty()
}

test "a name is found among more pages than the index has" {
  var readers = Readers()
  readers.add("hp", [Span { view: none, start: 0x2000, size: 1 }])
  readers.add("x", [Span { view: none, start: 0x3000, size: 1 }])
  expect readers.of_pages(Set<Int>.of([0x1F, 0x20, 0x21])) == Set<Text>.of(["hp"])
}
