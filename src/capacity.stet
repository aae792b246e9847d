// The hub's memory budget, and how many clients it has room for.
must not panic

const mebibyte = 1 << 20
const max_places = 64

// The heaviest watches take about 5 MiB. A full outbox takes up to 15, and so may the one that's
// being sent, beside the text of its frame. Over a quarter of this has to stay free,
// since the runtime begins to end connections once three quarters of the limit are in use.
const memory_per_place = 60 * mebibyte

// The hub sets aside as much for itself as for one tool.
pub const least_memory = 2 * memory_per_place

// The runtime ends a connection whose own task holds more than this. A tool's needs room for the
// full outbox that it's sending.
pub const memory_limit_of_task = 32 * mebibyte

// A connection that has no place holds about 100 KiB at most.
pub const memory_per_connection = 128 << 10

// The listener would let those take half of the memory, which the tools need. So the hub gives them
// one part in this many, which is a connection for each 2 MiB, but never leaves too few for a full
// set of tools and as many others.
const parts_of_memory = 16
const least_connections = 2 * max_places

pub type Places = Int where 1 <= it <= max_places

// Returns none if there's no room for even one tool.
pub fn places(memory_limit: Int) -> Places? {
  // README.md's rule, in its own numbers: the most places, up to 64, that leave 60 MiB over.
  claim (result is none) == (memory_limit < 120 << 20)
  claim if result is some(count) {
    (count + 1) * (60 << 20) <= memory_limit
      and (count == 64 or (count + 2) * (60 << 20) > memory_limit)
  }

  Places.of(min(memory_limit / memory_per_place - 1, max_places))
}

pub fn max_connections(memory_limit: Int) -> Int {
  max(memory_limit / parts_of_memory / memory_per_connection, least_connections)
}
