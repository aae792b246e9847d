// Whether a tool takes what the hub is ready to send it. A full socket doesn't settle that, since
// even the fastest reader can't take a large frame in one go. So the hub reviews each tool at every
// tick, and weighs the time that it has kept the hub waiting against the time that it hasn't.
must not panic

pub const tick = 2ms
const max_lag = 200ms              // A tool's own system may hold it up for this long.
const bytes_per_microsecond = 128  // a little more than the largest frames at 60 a second

// After a long frame, a review may come before the tool's turn to be sent anything.
const max_blame = 20ms

pub type Pace {
  lag: Duration = 0s,
  earned: Duration? = none,  // by what it has taken since the last review, if it has taken anything
}

pub fn Pace.new() -> Pace { Pace {} }

pub fn Pace.is_keeping_up(self) -> Bool { @lag < max_lag }

pub fn Pace.note_taken(edit self, bytes: Size) {
  @earned = (@earned else 0s) + 1us * (bytes / bytes_per_microsecond)
}

// `elapsed` is the time since the last review. If that's over a tick, the hub was busy for the
// rest.
pub fn Pace.review(edit self, elapsed: Duration, is_owed_messages: Bool) {
  waited = min(elapsed, tick)
  change = match @earned.take() {
    _ if not is_owed_messages => -elapsed
    some(earned) => waited - (elapsed - waited) - earned
    none => min(elapsed, max_blame)
  }

  // Lag builds up past the limit, so that one good moment doesn't have a slow tool waited for
  // again.
  @lag = min(max(@lag + change, 0s), max_lag * 2)
}
