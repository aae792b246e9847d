// Whether a tool is keeping up, which means that it takes what the hub is ready to send it. The hub
// holds a frame back for a tool that is, and lets the outbox of any other overflow.
//
// A full socket doesn't settle that, since even the fastest reader can't take a large frame in one
// go. So a Reviewer looks at the tool at every tick, and its Pace weighs the time that it has kept
// the hub waiting against the time that it hasn't.
must not panic

import net
import ./outbox { Level }

pub const tick = 2ms
pub const piece_size = 64 << 10    // A socket counts a write as it begins, so each is kept small.
const max_lag = 200ms              // A tool's own system may hold it up for this long.
const bytes_per_microsecond = 128  // a little more than the largest frames at 60 a second

// However long the hub was busy, the last write may have been just before the review.
const max_blame = 20ms

// A tool that was sent nothing is usually waiting for its turn, which isn't its fault. But a
// stalled one looks just the same on a system that doesn't report unsent bytes. So that time counts
// this many times less, which allows 3.2 s for a turn to come, and still finds a stalled tool out.
const doubt_factor = 16

// `lag` is the time that a tool has kept the hub waiting, less what it has made up for.
pub type Pace { lag: Duration = 0s }

pub fn Pace.new() -> Pace { Pace {} }

fn Pace.is_keeping_up(self) -> Bool { @lag < max_lag }

// Whether the next frame has to wait, because it might not fit in this tool's outbox.
pub fn Pace.holds_frame_back(self, level: Level) -> Bool {
  level is :over_half and @is_keeping_up()
}

// What became of a tool between two reviews.
type Progress = up_to_date | took(bytes: ByteCount) | took_nothing | was_sent_nothing
type ByteCount = Int where it >= 0

// `elapsed` is the time since the last review.
fn Pace.weigh(edit self, elapsed: Duration, progress: Progress) {
  change = match progress {
    :up_to_date => -elapsed
    :took(bytes) => {
      // A hub that's only waiting reviews at every tick. So any longer was spent on something else,
      // and that makes up for lag, as the bytes do.
      waiting = min(elapsed, tick)
      not_waiting = elapsed - waiting
      waiting - not_waiting - 1us * (bytes / bytes_per_microsecond)
    }
    :took_nothing => min(elapsed, max_blame)
    :was_sent_nothing => min(elapsed, max_blame) / doubt_factor
  }

  // Lag builds up past the limit, so that one good moment doesn't have a slow tool waited for
  // again.
  @lag = min(max(@lag + change, 0s), max_lag * 2)
}

// Works out one tool's pace, from its socket and the level of its outbox.
pub type Reviewer {
  socket: net.ConnId,
  pace: Pace,
  last_review: MonotonicTime,
  last_written: ByteCount,
}

pub fn Reviewer.new(socket: net.ConnId) -> Reviewer {
  Reviewer { socket, pace: Pace(), last_review: Clock.monotonic(), last_written: 0 }
}

// A tool that has fallen behind is reviewed even when it's owed nothing, so that it can recover.
pub fn Reviewer.is_needed(self, level: Level) -> Bool {
  is_owed_messages(level) or not @pace.is_keeping_up()
}

pub fn Reviewer.review(edit self, level: Level) -> Pace {
  (now, written) = (Clock.monotonic(), Net.bytes_written(@socket))
  @pace.weigh(now - @last_review, @progress(level, written))
  @last_review = now
  @last_written = written
  @pace
}

fn Reviewer.progress(self, level: Level, written: ByteCount) -> Progress {
  if not is_owed_messages(level) { return :up_to_date }
  if written > @last_written { return :took(written - @last_written) }
  if Net.unacked_bytes(@socket) > 0 { :took_nothing } else { :was_sent_nothing }
}

// Once its outbox has overflowed, a tool is on its way out, and its pace no longer matters.
table is_owed_messages(level: Level) -> Bool {
  :up_to_half or :over_half => true
  :empty or :overflowed     => false
}
