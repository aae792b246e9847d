fn Pace.after(take self, reviews: Int, elapsed: Duration, progress: Progress) -> Pace {
  for _ in 0..reviews { @weigh(elapsed, progress) }

  self
}

test "a tool may take nothing for 200 ms" {
  expect Pace().after(99, 2ms, :took_nothing).is_keeping_up()
  expect not Pace().after(100, 2ms, :took_nothing).is_keeping_up()
}

test "a tool that the hub is always waiting for has to take 128 MB a second" {
  expect Pace().after(10_000, 2ms, :took(256_000)).is_keeping_up()
  expect not Pace().after(200, 2ms, :took(128_000)).is_keeping_up()
}

test "a tool isn't blamed for the time that the hub was busy" {
  expect Pace().after(1000, 3s, :took(1)).is_keeping_up()
  expect Pace().after(9, 3s, :took_nothing).is_keeping_up()
}

test "a tool may wait for its turn for 3 s, but can't seem to for ever" {
  expect Pace().after(1500, 2ms, :was_sent_nothing).is_keeping_up()
  expect not Pace().after(1600, 2ms, :was_sent_nothing).is_keeping_up()
}

test "a tool that stalled is waited for again once it has kept up for 200 ms" {
  var pace = Pace().after(30_000, 2ms, :took_nothing)
  pace.weigh(200ms, :up_to_date)
  expect not pace.is_keeping_up()
  pace.weigh(2ms, :up_to_date)
  expect pace.is_keeping_up()
}

test "a frame waits only for a tool that's keeping up, and whose outbox is over half full" {
  level = each(Level.all)
  expect Pace().holds_frame_back(level) == (level is :over_half)
  expect not Pace().after(100, 2ms, :took_nothing).holds_frame_back(level)
}
