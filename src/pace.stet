// Whether a tool takes what the hub is ready to send it. A full socket doesn't settle that, since
// even the fastest reader can't take a large frame in one go. So the hub reviews each tool at every
// tick, and weighs the time that it has kept the hub waiting against the time that it hasn't.
must not panic

pub const tick = 2ms
const max_lag = 200ms              // A tool's own system may hold it up for this long.
const bytes_per_microsecond = 128  // a little more than the largest frames at 60 a second

// However long the hub was busy, the last write may have been just before the review.
const max_blame = 20ms

// What became of a tool between two reviews.
pub type Progress = up_to_date | took(bytes: Size) | took_nothing | was_sent_nothing

pub type Pace { lag: Duration = 0s }

pub fn Pace.new() -> Pace { Pace {} }

pub fn Pace.is_keeping_up(self) -> Bool { @lag < max_lag }

// `elapsed` is the time since the last review. If that's over a tick, the hub was busy for the
// rest.
pub fn Pace.review(edit self, elapsed: Duration, progress: Progress) {
  waited = min(elapsed, tick)
  change = match progress {
    :up_to_date => -elapsed
    :took(bytes) => waited - (elapsed - waited) - 1us * (bytes / bytes_per_microsecond)
    :took_nothing => min(elapsed, max_blame)

    // It's waiting for its turn, unless the system doesn't report the bytes that it hasn't taken.
    :was_sent_nothing => min(elapsed, max_blame) / 16
  }

  // Lag builds up past the limit, so that one good moment doesn't have a slow tool waited for
  // again.
  @lag = min(max(@lag + change, 0s), max_lag * 2)
}
