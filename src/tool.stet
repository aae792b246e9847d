// A subscriber: what it watches, and what it's told.
must not panic

import ./diff { Diff }
import ./memory { Snapshot }
import ./message { Message }
import ./outbox { Outbox }
import ./pace { Pace }
import ./report { Report }
import ./topic { Topic }
import ./watchlist { Changes, Refusal, Watchlist }

pub type Request = watch(name: Text, topic: Topic) | unwatch(name: Text)

// Only this module can add to the outbox, so `watch` and `end_frame` are the two sources of
// readings.
pub type Tool {
  pub readonly watchlist: Watchlist,
  pub readonly outbox: Outbox,
  pub pace: Pace,  // as of its last review
}

pub fn Tool.new() -> Tool {
  Tool { watchlist: Watchlist(), outbox: Outbox(), pace: Pace() }
}

pub fn Tool.tell_status(edit self, is_online: Bool) {
  claim @was_only_told(old self, if is_online { :online } else { :offline })

  @outbox.push(if is_online { :online } else { :offline })
}

pub fn Tool.take_outbox(edit self) -> Outbox { replace(edit @outbox, Outbox()) }

pub fn Tool.answer(edit self, request: Request, memory: Snapshot) {
  claim if (old @watchlist).is_current(memory) { @watchlist.is_current(memory) }
  claim @was_answered(old self, request, memory)

  match request {
    :watch(name, topic) => @outbox.push(@watch(name, topic, memory))
    :unwatch(name) => @outbox.push(@unwatch(name))
  }
}

fn Tool.watch(edit self, name: Str, topic: Topic, memory: Snapshot) -> Message {
  reading = @watchlist.add(name, topic, memory) catch reason { return :refused(name, reason) }
  :watching(name, Report.whole(reading))
}

fn Tool.unwatch(edit self, name: Str) -> Message {
  @watchlist.remove(name) catch reason { return :refused(name, reason) }
  :removed(name)
}

pub fn Tool.end_frame(edit self, number: Int, diff: Diff) {
  proved require @watchlist.is_current(diff.before)
  claim @watchlist.is_current(diff.after)
  claim @was_told_of_frame(old self, number)

  changes = @watchlist.advance(diff)
  if not changes.is_empty() { @outbox.push(:frame(number, changes)) }
}

pub spec fn Tool.has_just_joined(self, is_online: Bool) -> Bool {
  @watchlist.watches.is_empty()
    and not @outbox.has_overflowed
    and @outbox.messages == [if is_online { Message.online } else { Message.offline }]
}

pub spec fn Tool.was_only_told(self, before: Tool, message: Message) -> Bool {
  identical(@watchlist, before.watchlist) and @outbox.follows(before.outbox, message)
}

// The outbox has gained exactly the readings that changed, in one message, or nothing if none did.
pub spec fn Tool.was_told_of_frame(self, before: Tool, number: Int) -> Bool {
  any changes: Changes {
    @watchlist.differs_by(before.watchlist, changes)
      and if changes.is_empty() {
        identical(@outbox, before.outbox)
      } else {
        @outbox.follows(before.outbox, :frame(number, changes))
      }
  }
}

// The request has been carried out unless there was a reason to refuse it, and has had one reply.
pub spec fn Tool.was_answered(self, before: Tool, request: Request, memory: Snapshot) -> Bool {
  match request {
    :watch(name, topic) => if before.watchlist.reason_to_refuse(name, topic) is some(reason) {
      @was_refused(before, name, reason)
    } else {
      @gained_watch(before, name, topic, memory)
    }
    :unwatch(name) => if before.watchlist.watches.has(name) {
      @lost_watch(before, name)
    } else {
      @was_refused(before, name, :no_such_watch)
    }
  }
}

spec fn Tool.was_refused(self, before: Tool, name: Text, reason: Refusal) -> Bool {
  @watchlist.watches == before.watchlist.watches
    and @outbox.follows(before.outbox, :refused(name, reason))
}

// The reading that's kept, which later frames are compared with, is the one that the tool is sent.
spec fn Tool.gained_watch(self, before: Tool, name: Text, topic: Topic, memory: Snapshot) -> Bool {
  watch = @watchlist.watches.get(name) else return false
  watch.topic == topic
    and topic.is_fresh(memory, watch.walk.reading)
    and @watchlist.only_watch_differs(before.watchlist, name)
    and any report: Report {
      report.leads(:broken, watch.walk.reading)
        and @outbox.follows(before.outbox, :watching(name, report))
    }
}

spec fn Tool.lost_watch(self, before: Tool, name: Text) -> Bool {
  not @watchlist.watches.has(name)
    and @watchlist.only_watch_differs(before.watchlist, name)
    and @outbox.follows(before.outbox, :removed(name))
}
