// An address that's reached through pointers, as every kind of watch has.
must not panic

import ./memory { Address, Snapshot, Span, Target, View, address_count }

pub const pointer_size = 2
pub const null = 0
pub const max_hops = 16

pub type Offset = Int where -address_count < it < address_count

// A walk begins at `base`. For each offset, it reads the pointer where it is, and adds the offset.
// Everything that it reaches is read in `view`.
pub data Chain { view: View, base: Address, offsets: List<Offset> } where offsets.size <= max_hops

// Returns where the chain ends, which needn't be in valid memory, or none if a pointer is broken.
// This and `Query.read` are inline because the calls made plain watches 2% slower.
pub inline fn Chain.follow(self, memory: Snapshot, edit spans: List<Span>) -> Target? {
  claim every other: Snapshot {
    if memory.agrees_on(other, spans) {
      memory.agrees_on(other, old spans) and result == @end_in(other)
    }
  }

  var target: Target = @base
  for hop, offset in @offsets {
    invariant every other: Snapshot {
      if memory.agrees_on(other, spans) {
        memory.agrees_on(other, old spans) and @target_after(other, hop) == target
      }
    }

    spans.push(Span { view: @view, start: target, size: pointer_size })
    target = follow_pointer(memory, @view, target, offset) else {
      // No later hop can mend the chain, so the walk depends on nothing past this pointer.
      prove every other: Snapshot {
        if memory.agrees_on(other, spans) { @end_in(other) is none }
      } by {
        stays_broken(self, other, hop + 1, @offsets.size)
      }

      return none
    }
  }

  target
}

// Like `follow`, for a chain that has to end in valid memory.
pub fn Chain.locate(self, memory: Snapshot, edit spans: List<Span>) -> Address? {
  claim every other: Snapshot {
    if memory.agrees_on(other, spans) {
      memory.agrees_on(other, old spans) and result == @address_in(other)
    }
  }

  end = try @follow(memory, edit spans)
  spans.push(Span { view: @view, start: end, size: 1 })
  if memory.get(@view, end) is none { none } else { Address(end) }
}

fn follow_pointer(memory: Snapshot, view: View, at: Target, offset: Offset) -> Target? {
  claim result == pointed_to(memory, view, at, offset)

  pointer = try memory.word(view, at, pointer_size)

  // A large offset could carry a null pointer into valid memory.
  if pointer == null { none } else { Int(pointer) + offset }
}

pub spec fn Chain.end_in(self, memory: Snapshot) -> Int? { @target_after(memory, @offsets.size) }

// Where the chain ends, if that's in valid memory.
pub spec fn Chain.address_in(self, memory: Snapshot) -> Int? {
  end = try @end_in(memory)
  if memory.get(@view, end) is none { none } else { end }
}

spec fn Chain.target_after(self, memory: Snapshot, hops: Int) -> Int? {
  if hops <= 0 { return @base }
  pointed_to(memory, @view, try @target_after(memory, hops - 1), try @offsets.get(hops - 1))
}

// A pointer has 16 bits, and leads nowhere if it's zero. This checks `follow_pointer`, so it
// mustn't call that or share its constants.
spec fn pointed_to(memory: Snapshot, view: View, at: Int, offset: Int) -> Int? {
  match (try memory.get(view, at), try memory.get(view, at + 1)) {
    (0, 0) => none
    (low, high) => 256 * Int(high) + Int(low) + offset
  }
}

proof fn stays_broken(chain: Chain, memory: Snapshot, first: Int, last: Int) {
  require chain.target_after(memory, first) is none
  claim every hop in first..=last { chain.target_after(memory, hop) is none }
  decreases last - first

  if first < last { stays_broken(chain, memory, first + 1, last) }
}

pub proof fn same_target_in_view(chain: Chain, a: Snapshot, b: Snapshot, hops: Int) {
  require a.looks_like(b, chain.view)
  claim chain.target_after(a, hops) == chain.target_after(b, hops)

  if hops > 0 { same_target_in_view(chain, a, b, hops - 1) }
}
