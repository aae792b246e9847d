// What one watch follows: a plain value, or a collection.
must not panic

import ./collection { Collection }
import ./machine { Event, Machine }
import ./memory { Bank, Snapshot, View }
import ./query { Query }
import ./reading { Reading }
import ./walk { Walk }

pub type Topic = plain(Query) | collection(Collection)

pub fn Topic.walk(self, memory: Snapshot) -> Walk {
  claim @is_fresh(memory, result.reading)
  claim @depends_only_on(memory, result)

  match self {
    :plain(value) => value.walk(memory)
    :collection(objects) => objects.walk(memory)
  }
}

// What this counts for, towards a tool's limit.
pub fn Topic.byte_count(self) -> Int {
  match self {
    :plain(value) => value.shape.byte_count()
    :collection(objects) => objects.byte_count()
  }
}

pub spec fn Topic.is_fresh(self, memory: Snapshot, reading: Reading) -> Bool {
  opaque

  match self {
    :plain(value) => value.is_fresh(memory, reading)
    :collection(objects) => objects.is_fresh(memory, reading)
  }
}

// The walk would find the same in any memory that has the same bytes in its spans.
pub spec fn Topic.depends_only_on(self, memory: Snapshot, walk: Walk) -> Bool {
  opaque

  every other: Snapshot {
    if memory.agrees_on(other, walk.spans) { @is_fresh(other, walk.reading) }
  }
}

// Whether this is the view of its address, or of its count's.
pub spec fn Topic.reads_in(self, view: View) -> Bool {
  match self {
    :plain(value) => view == value.chain.view
    :collection(objects) => objects.reads_in(view)
  }
}

// If none of a walk's bytes has changed, there's no need to walk again.
pub proof fn walk_still_holds(topic: Topic, walk: Walk, before: Snapshot, after: Snapshot) {
  require topic.is_fresh(before, walk.reading), topic.depends_only_on(before, walk)
  require before.agrees_on(after, walk.spans)
  claim topic.is_fresh(after, walk.reading)
  claim topic.depends_only_on(after, walk)
}

pub proof fn only_one_reading_is_fresh(topic: Topic, memory: Snapshot, a: Reading, b: Reading) {
  claim if topic.is_fresh(memory, a) and topic.is_fresh(memory, b) { a == b }

  match topic {
    :plain(value) => query.only_one_reading_is_fresh(value, memory, a, b)
    :collection(objects) => collection.only_one_reading_is_fresh(objects, memory, a, b)
  }
}

pub proof fn other_views_make_no_difference(
  topic: Topic,
  a: Snapshot,
  b: Snapshot,
  reading: Reading,
) {
  require topic.is_fresh(a, reading)
  require every view: View {
    if topic.reads_in(view) { a.looks_like(b, view) }
  }

  claim topic.is_fresh(b, reading)

  match topic {
    :plain(value) => query.other_views_make_no_difference(value, a, b, reading)
    :collection(objects) => collection.other_views_make_no_difference(objects, a, b, reading)
  }
}

// If each of a watch's addresses names a bank, then neither the windows nor any other bank can
// affect what it reads at the end of a frame.
pub proof fn only_named_banks_are_read(watched: Topic, a: Machine, b: Machine, reading: Reading) {
  require not watched.reads_in(none), a.has_same_ram(b)
  require every bank: Bank {
    if watched.reads_in(bank) { a.has_same_bank(b, bank) }
  }

  claim if watched.is_fresh(a.snapshot(), reading) { watched.is_fresh(b.snapshot(), reading) }

  if watched.is_fresh(a.snapshot(), reading) {
    other_views_make_no_difference(watched, a.snapshot(), b.snapshot(), reading)
  }
}

pub proof fn a_switch_changes_no_named_bank(
  watched: Topic,
  before: Machine,
  after: Machine,
  event: Event,
  reading: Reading,
) {
  require not watched.reads_in(none), event is :switch_bank(_, _), after.follows(before, event)
  claim if watched.is_fresh(before.snapshot(), reading) {
    watched.is_fresh(after.snapshot(), reading)
  }

  only_named_banks_are_read(watched, before, after, reading)
}
