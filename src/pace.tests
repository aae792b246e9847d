// Reviews a tool that's owed messages, and takes this many bytes before each review.
fn Pace.after(take self, reviews: Int, elapsed: Duration, bytes: Size) -> Pace {
  for _ in 0..reviews {
    if bytes > 0 { @note_taken(bytes) }
    @review(elapsed, true)
  }

  self
}

test "a tool may take nothing for 200 ms" {
  expect Pace().after(99, 2ms, 0).is_keeping_up()
  expect not Pace().after(100, 2ms, 0).is_keeping_up()
}

test "a tool that the hub is always waiting for has to take 128 MB a second" {
  expect Pace().after(10_000, 2ms, 256_000).is_keeping_up()
  expect not Pace().after(200, 2ms, 128_000).is_keeping_up()
}

test "a tool isn't blamed for the time that the hub was busy" {
  expect Pace().after(1000, 3s, 1).is_keeping_up()
  expect Pace().after(9, 3s, 0).is_keeping_up()
}

test "a tool that stalled is waited for again once it has kept up for 200 ms" {
  var pace = Pace().after(30_000, 2ms, 0)
  pace.review(200ms, false)
  expect not pace.is_keeping_up()
  pace.review(2ms, false)
  expect pace.is_keeping_up()
}
