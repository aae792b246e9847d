// The messages that a tool has yet to be sent. Adding one never waits for the tool.
must not panic

import ./message { Message }
import ./report { Report, RowLine }

// An outbox's load is roughly the bytes of memory that it holds. The limit is two of the largest
// frames, or about a minute of a game that changes 15 values in every frame.
pub const max_load = 8 << 20
const line_load = 128
const number_load = 8

pub type Outbox {
  pub readonly messages: List<Message> = [],
  // Once a message hasn't fit, no later one is kept, so a tool never reads past a gap.
  pub readonly has_overflowed: Bool = false,
  load: Load = 0,
}
  claim @load == @messages.sum(message => load_of(message))

type Load = Int where 0 <= it <= max_load

// How full an outbox is. The largest frame counts for less than half of the limit, so the next one
// is sure to fit until the outbox is over half full.
pub type Level = empty | up_to_half | over_half | overflowed

pub fn Outbox.new() -> Outbox { Outbox {} }

pub fn Outbox.level(self) -> Level {
  if @has_overflowed { return :overflowed }
  if @messages.is_empty() { return :empty }
  if @load > max_load / 2 { :over_half } else { :up_to_half }
}

pub fn Outbox.push(edit self, take message: Message) {
  claim @follows(old self, message)

  if not @has_overflowed and load_after(@load, message) is some(load) {
    @load = load
    @messages.push(message)
  } else {
    @has_overflowed = true
  }
}

// Returns none if the message doesn't fit.
fn load_after(start: Load, message: Message) -> Load? {
  spec total = start + load_of(message)
  claim if total <= max_load { result == total } else { result is none }

  var load = try Load.of(start + line_load)
  match message {
    :frame(_, changes) => {
      for _, report in changes {
        invariant load + load_of_changes(_rest) == total

        if report is not :rows(_, _) { load = try Load.of(load + line_load) }
        load = try load_after_report(load, report)
      }
    }
    :watching(_, report) => load = try load_after_report(load, report)
    :online | :offline | :removed(_) | :refused(_, _) => {}
  }

  load
}

// Adds a report's numbers, and a collection's `rows` and `row` lines.
fn load_after_report(start: Load, report: Report) -> Load? {
  spec total = start + load_of_report(report)
  claim if total <= max_load { result == total } else { result is none }

  match report {
    :value(items) => Load.of(start + number_load * items.size)
    :rows(heading, lines) => {
      var load = try Load.of(if heading is none { start } else { start + line_load })
      for line in lines {
        load = try Load.of(load + line_load + number_load * (line.row?.size else 0))
      }

      load
    }
    :broken => start
  }
}

// This is `before` with the message at its end if there was room, and otherwise it's marked.
pub spec fn Outbox.follows(self, before: Outbox, message: Message) -> Bool {
  if before.has_room_for(message) {
    not @has_overflowed and identical(@messages, before.messages + [message])
  } else {
    @has_overflowed and identical(@messages, before.messages)
  }
}

// These give README.md's limit in its own numbers, so that they check the constants too.
spec fn Outbox.has_room_for(self, message: Message) -> Bool {
  not @has_overflowed
    and @messages.sum(waiting => load_of(waiting)) + load_of(message) <= 8 * 1024 * 1024
}

spec fn load_of(message: Message) -> Int {
  match message {
    :frame(_, changes) => 128 + load_of_changes(SpecMap.of(changes))
    :watching(_, report) => 128 + load_of_report(report)
    :online | :offline | :removed(_) | :refused(_, _) => 128
  }
}

spec fn load_of_changes(changes: SpecMap<Text, Report>) -> Int {
  changes.entry_list().sum(change => load_of_change(change.value))
}

spec fn load_of_change(report: Report) -> Int {
  if report is :rows(_, _) { load_of_report(report) } else { 128 + load_of_report(report) }
}

spec fn load_of_report(report: Report) -> Int {
  match report {
    :value(items) => 8 * items.size
    :rows(none, lines) => load_of_rows(lines)
    :rows(some(_), lines) => 128 + load_of_rows(lines)
    :broken => 0
  }
}

spec fn load_of_rows(lines: [RowLine]) -> Int {
  lines.sum(line => if line.row is some(numbers) { 128 + 8 * numbers.size } else { 128 })
}
