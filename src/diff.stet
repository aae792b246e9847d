// What changed from the end of one frame to the end of the next.
must not panic

import ./memory { Snapshot, Span, address_count }

const page_size = 256
const page_count = address_count / page_size

// Changes are matched to watches a page at a time, and only then byte by byte.
pub fn page_of(address: Int) -> Int { address.floor_div(page_size) }

// Comparing whole snapshots is cheap at this size. Unlike a list of writes, it needs no special
// case for a bank switch, a bank that's in two windows, or a write that was undone within the
// frame.
pub type Diff {
  pub readonly before: Snapshot,
  pub readonly after: Snapshot,
  pub readonly changed_pages: List<Int>,
}
  claim every address: Int {
    @before.get(none, address) == @after.get(none, address) or @changed_pages.has(page_of(address))
  }

pub fn Diff.new(take before: Snapshot, take after: Snapshot) -> Diff {
  var changed_pages = List<Int>()
  for page in 0..page_count {
    invariant every address in 0..page * page_size {
      before.get(none, address) == after.get(none, address) or changed_pages.has(page_of(address))
    }

    if before.differs(after, Span { start: page * page_size, size: page_size }) {
      changed_pages.push(page)
    }
  }

  Diff { before, after, changed_pages }
}

pub fn Diff.touches(self, spans: [Span]) -> Bool {
  spans.any(span => @before.differs(@after, span))
}
