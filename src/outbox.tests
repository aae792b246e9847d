test "after a message that doesn't fit, even a small one is left out" {
  large = Message.watching("map", :value(List.filled(0x10000, 0)))
  var outbox = Outbox()
  for _ in 0..15 { outbox.push(large) }
  expect not outbox.has_overflowed

  outbox.push(large)
  outbox.push(:offline)
  expect outbox.has_overflowed and outbox.messages.size == 15
}
