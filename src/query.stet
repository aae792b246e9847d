// A plain watch, or a collection's count: a chain of pointers, and the shape of what's at its end.
must not panic

import ./chain { Chain, same_target_in_view }
import ./memory { Snapshot, Span }
import ./reading { Reading }
import ./shape { Shape, items_still_hold, same_items_in_view }
import ./walk { Walk }

pub data Query { chain: Chain, shape: Shape }

pub fn Query.walk(self, memory: Snapshot) -> Walk {
  claim every other: Snapshot {
    if memory.agrees_on(other, result.spans) { @is_fresh(other, result.reading) }
  }

  var spans = List<Span>()
  reading = @read(memory, edit spans)
  Walk { reading, spans }
}

pub fn Query.only_number(self, memory: Snapshot, edit spans: List<Span>) -> Int? {
  proved require @shape.count == 1
  claim every other: Snapshot {
    if memory.agrees_on(other, spans) {
      memory.agrees_on(other, old spans) and result == @only_number_in(other)
    }
  }

  if @read(memory, edit spans) is :value(items) { items[0] } else { none }
}

inline fn Query.read(self, memory: Snapshot, edit spans: List<Span>) -> Reading {
  claim every other: Snapshot {
    if memory.agrees_on(other, spans) {
      memory.agrees_on(other, old spans) and @is_fresh(other, result)
    }
  }

  start = @chain.follow(memory, edit spans) else return :broken
  spans.push(Span { view: @chain.view, start, size: @shape.byte_count() })
  found = @shape.read(memory, @chain.view, start)
  prove every other: Snapshot {
    if memory.agrees_on(other, spans) { @shape.describes(other, @chain.view, start, found) }
  } by {
    items_still_hold(@shape, @chain.view, start, found, memory, other)
  }

  :value(found else return :broken)
}

// Says what a fresh walk of the query finds. The claims of the other modules all rest on this.
pub spec fn Query.is_fresh(self, memory: Snapshot, reading: Reading) -> Bool {
  end = @chain.end_in(memory) else return reading is :broken
  match reading {
    :value(items) => @shape.describes(memory, @chain.view, end, items)
    :broken => @shape.describes(memory, @chain.view, end, none)
    :rows(_, _) => false
  }
}

pub spec fn Query.only_number_in(self, memory: Snapshot) -> Int? {
  @shape.item_at(memory, @chain.view, try @chain.end_in(memory), 0)
}

// `is_fresh` leaves no choice, so a value can't pass for broken, or for another value.
pub proof fn only_one_reading_is_fresh(query: Query, memory: Snapshot, a: Reading, b: Reading) {
  claim if query.is_fresh(memory, a) and query.is_fresh(memory, b) { a == b }
}

pub proof fn other_views_make_no_difference(
  query: Query,
  a: Snapshot,
  b: Snapshot,
  reading: Reading,
) {
  require query.is_fresh(a, reading), a.looks_like(b, query.chain.view)
  claim query.is_fresh(b, reading)

  same_target_in_view(query.chain, a, b, query.chain.offsets.size)
  same_items_in_view(query.shape, query.chain.view, a, b)
}
