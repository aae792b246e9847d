// The messages that a tool has yet to be sent. Adding one never waits for the tool.
must not panic

import ./message { Message }
import ./reading { Reading }

// An outbox's load is roughly the bytes of memory that it holds. The limit is a dozen of the
// largest frames, or about a minute of a game that changes 15 values in every frame.
const max_load = 8 << 20
const line_load = 128
const number_load = 8

pub type Outbox {
  pub readonly messages: List<Message> = [],
  // Once a message hasn't fit, no later one is kept, so a tool never reads past a gap.
  pub readonly has_overflowed: Bool = false,
  load: Load = 0,
}
  claim @load == @messages.sum(message => load_of(message))

type Load = Int where 0 <= it <= max_load

pub fn Outbox.new() -> Outbox { Outbox {} }

pub fn Outbox.is_empty(self) -> Bool { @messages.is_empty() and not @has_overflowed }

pub fn Outbox.push(edit self, take message: Message) {
  claim @follows(old self, message)

  if not @has_overflowed and load_after(@load, message) is some(load) {
    @load = load
    @messages.push(message)
  } else {
    @has_overflowed = true
  }
}

// Returns none if the message doesn't fit.
fn load_after(start: Load, message: Message) -> Load? {
  spec total = start + load_of(message)
  claim if total <= max_load { result == total } else { result is none }

  var load = try Load.of(start + line_load)
  match message {
    :frame(_, changes) => {
      for _, reading in changes {
        invariant load + load_of_changes(_rest) == total

        load = try Load.of(load + line_load + numbers_load(reading))
      }
    }
    :watching(_, reading) => load = try Load.of(load + numbers_load(reading))
    :online | :offline | :removed(_) | :refused(_, _) => {}
  }

  load
}

fn numbers_load(reading: Reading) -> Int {
  if reading is :value(items) { number_load * items.size } else { 0 }
}

// This is `before` with the message at its end if there was room, and otherwise it's marked.
pub spec fn Outbox.follows(self, before: Outbox, message: Message) -> Bool {
  if before.has_room_for(message) {
    not @has_overflowed and identical(@messages, before.messages + [message])
  } else {
    @has_overflowed and identical(@messages, before.messages)
  }
}

// These give README.md's limit in its own numbers, so that they check the constants too.
spec fn Outbox.has_room_for(self, message: Message) -> Bool {
  not @has_overflowed
    and @messages.sum(waiting => load_of(waiting)) + load_of(message) <= 8 * 1024 * 1024
}

spec fn load_of(message: Message) -> Int {
  match message {
    :frame(_, changes) => 128 + load_of_changes(SpecMap.of(changes))
    :watching(_, reading) => 128 + 8 * number_count(reading)
    :online | :offline | :removed(_) | :refused(_, _) => 128
  }
}

spec fn load_of_changes(changes: SpecMap<Text, Reading>) -> Int {
  changes.entry_list().sum(change => 128 + 8 * number_count(change.value))
}

spec fn number_count(reading: Reading) -> Int {
  if reading is :value(items) { items.size } else { 0 }
}
