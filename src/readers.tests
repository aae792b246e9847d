test "a name is found on each page that its spans reach, until it's removed" {
  spans = [Span { start: 0x20FF, size: 2 }, Span { start: 0x2110, size: 0xF0 }]
  var readers = Readers()
  readers.add("hp", spans)
  readers.add("x", spans[1..])
  expect readers.of_pages([0x20]) == Set<Text>.of(["hp"])
  expect readers.of_pages([0x21]) == Set<Text>.of(["hp", "x"])
  expect readers.of_pages([0x1F, 0x22]).is_empty()

  readers.remove("hp", spans)
  expect readers.of_pages([0x20, 0x21]) == Set<Text>.of(["x"])
  readers.remove("x", spans[1..])
  expect readers.by_page.is_empty()
}
