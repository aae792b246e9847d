test "a watch is found on each page that its spans reach, until it's removed" {
  spans = [
    Span { view: none, start: 0x20FF, size: 2 },
    Span { view: none, start: 0x2110, size: 0xF0 },
  ]
  (hp, x) = (0, 1023)
  var readers = Readers()
  readers.add(hp, spans)
  readers.add(x, spans[1..])
  expect readers.of_pages(Set<Int>.of([0x20])) == [hp]
  expect readers.of_pages(Set<Int>.of([0x21])) == [hp, x]
  expect readers.of_pages(Set<Int>.of([0x1F, 0x22])).is_empty()

  readers.remove(hp, spans)
  expect readers.of_pages(Set<Int>.of([0x20, 0x21])) == [x]
  readers.remove(x, spans[1..])
  expect readers.by_page.is_empty()
}

test "a span that names a bank is found on that bank's pages and on work RAM's" {
  (low, high) = (0, 1)
  var readers = Readers()
  readers.add(low, [Span { view: 3, start: 0x7FFF, size: 2 }])
  readers.add(high, [Span { view: 3, start: 0xBFFF, size: 2 }])
  expect readers.of_pages(Set<Int>.of([0x7F])) == [low]
  expect readers.of_pages(Set<Int>.of([page_behind(3, 0x80)])) == [low, high]
  expect readers.of_pages(Set<Int>.of([page_behind(3, 0x9F)])) == [high]
  expect readers.of_pages(Set<Int>.of([0x80, 0xBF, 0xC0, page_behind(4, 0x80)])).is_empty()
}

test "a watch is found among more pages than the index has" {
  (hp, x) = (0, 1023)
  var readers = Readers()
  readers.add(hp, [Span { view: none, start: 0x2000, size: 1 }])
  readers.add(x, [Span { view: none, start: 0x3000, size: 1 }])
  expect readers.of_pages(Set<Int>.of([0x1F, 0x20, 0x21])) == [hp]
}
