// What one watch follows: a plain value, or a collection.
must not panic

import ./collection { Collection }
import ./memory { Snapshot, View }
import ./query { Query }
import ./reading { Reading }
import ./walk { Walk }

pub type Topic = plain(Query) | collection(Collection)

pub fn Topic.walk(self, memory: Snapshot) -> Walk {
  claim @is_fresh(memory, result.reading)
  claim @depends_only_on(memory, result)

  match self {
    :plain(value) => value.walk(memory)
    :collection(objects) => objects.walk(memory)
  }
}

// What this counts for, towards a tool's limit.
pub fn Topic.byte_count(self) -> Int {
  match self {
    :plain(value) => value.shape.byte_count()
    :collection(objects) => objects.byte_count()
  }
}

pub spec fn Topic.is_fresh(self, memory: Snapshot, reading: Reading) -> Bool {
  opaque

  match self {
    :plain(value) => value.is_fresh(memory, reading)
    :collection(objects) => objects.is_fresh(memory, reading)
  }
}

// The walk would find the same in any memory that has the same bytes in its spans.
pub spec fn Topic.depends_only_on(self, memory: Snapshot, walk: Walk) -> Bool {
  opaque

  every other: Snapshot {
    if memory.agrees_on(other, walk.spans) { @is_fresh(other, walk.reading) }
  }
}

// Whether this is the view of its address, or of its count's.
pub spec fn Topic.reads_in(self, view: View) -> Bool {
  match self {
    :plain(value) => view == value.chain.view
    :collection(objects) => objects.reads_in(view)
  }
}

// If none of a walk's bytes has changed, there's no need to walk again.
pub proof fn walk_still_holds(topic: Topic, walk: Walk, before: Snapshot, after: Snapshot) {
  require topic.is_fresh(before, walk.reading), topic.depends_only_on(before, walk)
  require before.agrees_on(after, walk.spans)
  claim topic.is_fresh(after, walk.reading)
  claim topic.depends_only_on(after, walk)
}

pub proof fn only_one_reading_is_fresh(topic: Topic, memory: Snapshot, a: Reading, b: Reading) {
  claim if topic.is_fresh(memory, a) and topic.is_fresh(memory, b) { a == b }

  match topic {
    :plain(value) => query.only_one_reading_is_fresh(value, memory, a, b)
    :collection(objects) => collection.only_one_reading_is_fresh(objects, memory, a, b)
  }
}

pub proof fn other_views_make_no_difference(
  topic: Topic,
  a: Snapshot,
  b: Snapshot,
  reading: Reading,
) {
  require topic.is_fresh(a, reading)
  require every view: View {
    if topic.reads_in(view) { a.looks_like(b, view) }
  }

  claim topic.is_fresh(b, reading)

  match topic {
    :plain(value) => query.other_views_make_no_difference(value, a, b, reading)
    :collection(objects) => collection.other_views_make_no_difference(objects, a, b, reading)
  }
}
