// What a tool asks to watch: a chain of pointers, and the shape of what's at its end.
must not panic

import ./memory { Address, Snapshot, Span, Target, View, address_count }
import ./reading { Reading }
import ./shape { Shape, same_items_in_view }

pub const pointer_size = 2
pub const null = 0
pub const max_hops = 16
const one_byte: Shape = Shape { word_size: 1, low_bit: 0, high_bit: 7 }

pub type Offset = Int where -address_count < it < address_count

// A walk begins at `base`. For each offset, it reads the pointer where it is, and adds the offset.
// Everything that it reaches is read in `view`.
pub data Chain { view: View, base: Address, offsets: List<Offset> } where offsets.size <= max_hops

pub data Query { chain: Chain, shape: Shape }

// What a walk found, and the bytes that this depends on. Those include the invalid ones that a
// broken chain stopped at, since a bank switch may make them valid.
pub data Walk { reading: Reading, spans: List<Span> }

pub fn Query.walk(self, memory: Snapshot) -> Walk {
  claim @is_fresh(memory, result.reading)
  claim @depends_only_on(memory, result.spans)

  view = @chain.view
  var target: Target = @chain.base, spans = List<Span>()
  for hop, offset in @chain.offsets {
    invariant @chain.target_after(memory, hop) == target

    // Each pointer so far has its span, at its own position.
    invariant spans.size == hop and every done in 0..hop { @is_noted(memory, spans, done) }

    spans.push(Span { view, start: target, size: pointer_size })
    target = follow(memory, view, target, offset) else {
      // No later hop can mend the chain, so the walk depends on nothing past this pointer.
      proof stays_broken(@chain, memory, hop + 1, @chain.offsets.size)
      return Walk { reading: :broken, spans }
    }
  }

  spans.push(Span { view, start: target, size: @shape.byte_count() })
  items = @shape.read(memory, view, target) else return Walk { reading: :broken, spans }
  Walk { reading: :value(items), spans }
}

// Returns where the chain leads, unless a `u8` watch of it would be broken.
pub fn Chain.locate(self, memory: Snapshot, edit spans: List<Span>) -> Address? {
  claim every other: Snapshot {
    if memory.agrees_on(other, spans) {
      memory.agrees_on(other, old spans) and result == @address_in(other)
    }
  }

  query = Query { chain: self, shape: one_byte }
  walk = query.walk(memory)
  spans.extend(walk.spans)
  if walk.reading is :broken { return none }
  Address(walk.spans[@offsets.size].start)
}

pub fn Query.only_number(self, memory: Snapshot, edit spans: List<Span>) -> Int? {
  proved require @shape.count == 1
  claim every other: Snapshot {
    if memory.agrees_on(other, spans) {
      memory.agrees_on(other, old spans) and result == @only_number_in(other)
    }
  }

  walk = @walk(memory)
  proof walk_holds_elsewhere(self, walk, memory)
  spans.extend(walk.spans)
  if walk.reading is :value(items) { items[0] } else { none }
}

fn follow(memory: Snapshot, view: View, at: Target, offset: Offset) -> Target? {
  claim result == pointed_to(memory, view, at, offset)

  pointer = try memory.word(view, at, pointer_size)

  // A large offset could carry a null pointer into valid memory.
  if pointer == null { none } else { Int(pointer) + offset }
}

// Says what a fresh walk of the query finds. The claims of the other modules all rest on this.
pub spec fn Query.is_fresh(self, memory: Snapshot, reading: Reading) -> Bool {
  end = @chain.target_after(memory, @chain.offsets.size) else return reading is :broken
  match reading {
    :value(items) => @shape.describes(memory, @chain.view, end, items)
    :broken => @shape.describes(memory, @chain.view, end, none)
    :rows(_, _) => false
  }
}

// Where the chain ends, if that's in valid memory.
pub spec fn Chain.address_in(self, memory: Snapshot) -> Int? {
  end = try @target_after(memory, @offsets.size)
  if memory.get(@view, end) is none { none } else { end }
}

pub spec fn Query.only_number_in(self, memory: Snapshot) -> Int? {
  @shape.item_at(memory, @chain.view, try @chain.target_after(memory, @chain.offsets.size), 0)
}

spec fn Chain.target_after(self, memory: Snapshot, hops: Int) -> Int? {
  if hops <= 0 { return @base }
  pointed_to(memory, @view, try @target_after(memory, hops - 1), try @offsets.get(hops - 1))
}

// A pointer has 16 bits, and leads nowhere if it's zero. This checks `follow`, so it mustn't call
// that or share its constants.
spec fn pointed_to(memory: Snapshot, view: View, at: Int, offset: Int) -> Int? {
  match (try memory.get(view, at), try memory.get(view, at + 1)) {
    (0, 0) => none
    (low, high) => 256 * Int(high) + Int(low) + offset
  }
}

// Every place that a walk reaches has its span.
pub spec fn Query.depends_only_on(self, memory: Snapshot, spans: [Span]) -> Bool {
  every hop in 0..=@chain.offsets.size { @is_noted(memory, spans, hop) }
}

spec fn Query.is_noted(self, memory: Snapshot, spans: [Span], hop: Int) -> Bool {
  start = @chain.target_after(memory, hop) else return true
  span = spans.get(hop) else return false
  size = if hop < @chain.offsets.size { pointer_size } else { @shape.byte_count() }
  span.view == @chain.view and span.start == start and span.size == size
}

// `is_fresh` leaves no choice, so a value can't pass for broken, or for another value.
pub proof fn only_one_reading_is_fresh(query: Query, memory: Snapshot, a: Reading, b: Reading) {
  claim if query.is_fresh(memory, a) and query.is_fresh(memory, b) { a == b }
}

proof fn stays_broken(chain: Chain, memory: Snapshot, first: Int, last: Int) {
  require chain.target_after(memory, first) is none
  claim every hop in first..=last { chain.target_after(memory, hop) is none }
  decreases last - first

  if first < last { stays_broken(chain, memory, first + 1, last) }
}

// If none of a walk's bytes has changed, there's no need to walk again.
pub proof fn walk_still_holds(query: Query, walk: Walk, before: Snapshot, after: Snapshot) {
  require query.is_fresh(before, walk.reading), query.depends_only_on(before, walk.spans)
  require every span in walk.spans { before.agrees(after, span) }
  claim query.is_fresh(after, walk.reading)
  claim query.depends_only_on(after, walk.spans)

  // Each pointer is unchanged, so the chain ends in the same place, whose bytes are unchanged too.
  same_route(query, walk.spans, before, after, query.chain.offsets.size)
}

proof fn walk_holds_elsewhere(query: Query, walk: Walk, memory: Snapshot) {
  require query.is_fresh(memory, walk.reading), query.depends_only_on(memory, walk.spans)
  claim every other: Snapshot {
    if memory.agrees_on(other, walk.spans) {
      query.is_fresh(other, walk.reading) and query.depends_only_on(other, walk.spans)
    }
  } by {
    walk_still_holds(query, walk, memory, other)
  }
}

proof fn same_route(query: Query, spans: [Span], before: Snapshot, after: Snapshot, hops: Int) {
  require 0 <= hops <= query.chain.offsets.size, query.depends_only_on(before, spans)
  require every span in spans { before.agrees(after, span) }
  claim every hop in 0..=hops {
    query.chain.target_after(before, hop) == query.chain.target_after(after, hop)
  }

  if hops > 0 { same_route(query, spans, before, after, hops - 1) }
}

pub proof fn other_views_make_no_difference(
  query: Query,
  a: Snapshot,
  b: Snapshot,
  reading: Reading,
) {
  require query.is_fresh(a, reading), a.looks_like(b, query.chain.view)
  claim query.is_fresh(b, reading)

  same_target_in_view(query.chain, a, b, query.chain.offsets.size)
  same_items_in_view(query.shape, query.chain.view, a, b)
}

pub proof fn same_target_in_view(chain: Chain, a: Snapshot, b: Snapshot, hops: Int) {
  require a.looks_like(b, chain.view)
  claim chain.target_after(a, hops) == chain.target_after(b, hops)

  if hops > 0 { same_target_in_view(chain, a, b, hops - 1) }
}
