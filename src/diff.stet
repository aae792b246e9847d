// What changed from the end of one frame to the end of the next.
must not panic

import ./memory { Bank, Snapshot, Span, View, address_count, bank_count, bank_size, windows_start }

const page_size = 256
const page_count = address_count / page_size
const first_window_page = windows_start / page_size
const pages_per_bank = bank_size / page_size
const first_bank_page = 3 * page_count  // No span reaches this far.

// Changes are matched to watches a page at a time, and only then byte by byte.
pub fn page_of(address: Int) -> Int { address.floor_div(page_size) }

// The page that a view has in this page's place. A bank's pages have numbers of their own, which
// are the same through every window, and all views share the pages of work RAM.
pub fn page_behind(view: View, page: Int) -> Int {
  bank = view else return page
  if not (first_window_page <= page < page_count) { return page }
  first_bank_page + bank * pages_per_bank + page % pages_per_bank
}

// For each address in the game's own view, the first from there on that has changed. A frame may
// ask about every span of every watch, and this answers for one of any size in a single step.
type NextChanges = List<u32> where it.size == address_count

const no_change: u32 = u32.max_value()

// Comparing whole snapshots is cheap at this size. Unlike a list of writes, it needs no special
// case for a bank switch, a bank that's in two windows, or a write that was undone within the
// frame.
pub type Diff {
  pub readonly before: Snapshot,
  pub readonly after: Snapshot,
  pub readonly changed_pages: Set<Int>,
  next_changes: NextChanges,
}
  claim skips_no_change(@next_changes, @before, @after, 0)
  claim every view: View, address: Int {
    @before.get(view, address) == @after.get(view, address)
      or @changed_pages.has(page_behind(view, page_of(address)))
  }

pub fn Diff.new(take before: Snapshot, take after: Snapshot) -> Diff {
  next = next_changes(before, after)
  var changed_pages = List<Int>()
  for page in 0..page_count {
    if next[page * page_size] < (page + 1) * page_size { changed_pages.push(page) }
  }

  for bank in 0..bank_count {
    invariant lists_changes(changed_pages, before, after, none, 0, address_count)
    invariant every done in 0..bank {
      lists_changes(changed_pages, before, after, done, windows_start, windows_start + bank_size)
    }

    changed_pages.append(changed_pages_in(before, after, bank))
  }

  // A bank's byte is the same through every window, and work RAM is the same in every view.
  prove every bank: Bank, address: Int {
    before.get(bank, address) == after.get(bank, address)
      or changed_pages.has(page_behind(bank, page_of(address)))
  } by {
    if windows_start <= address < address_count {
      spec first = windows_start + address % bank_size
      prove before.get(bank, address) == before.get(bank, first)
        and after.get(bank, address) == after.get(bank, first)
      prove page_behind(bank, page_of(address)) == page_behind(bank, page_of(first))
    } else {
      prove before.get(bank, address) == before.get(none, address)
        and after.get(bank, address) == after.get(none, address)
    }
  }

  Diff { before, after, changed_pages: Set.of(changed_pages), next_changes: next }
}

fn next_changes(before: Snapshot, after: Snapshot) -> NextChanges {
  claim skips_no_change(result, before, after, 0)

  var next = List.filled(address_count, no_change), found = no_change
  for address in reverse 0..address_count {
    if before.get(none, address) != after.get(none, address) { found = u32(address) }
    next[address] = found
  }

  next
}

fn changed_pages_in(before: Snapshot, after: Snapshot, bank: Bank) -> List<Int> {
  claim lists_changes(result, before, after, bank, windows_start, windows_start + bank_size)

  var changed = List<Int>()
  for page in first_window_page..first_window_page + pages_per_bank {
    if before.differs(after, Span { view: bank, start: page * page_size, size: page_size }) {
      changed.push(page_behind(bank, page))
    }
  }

  changed
}

pub fn Diff.touches(self, spans: [Span]) -> Bool {
  claim result or @before.agrees_on(@after, spans)

  spans.any(span => if span.view is none {
    span.start < address_count and @next_changes[max(span.start, 0)] < span.end()
  } else {
    @before.differs(@after, span)
  })
}

// From `first` on, nothing in the game's view has changed between an address and its next change.
spec fn skips_no_change(next: [u32], before: Snapshot, after: Snapshot, first: Int) -> Bool {
  next.size == address_count and every start in first..address_count {
    every address in start..Int(next[start]) {
      before.get(none, address) == after.get(none, address)
    }
  }
}

// Each byte from `start` up to `end` in this view is unchanged, or else `pages` has its page.
spec fn lists_changes(
  pages: [Int],
  before: Snapshot,
  after: Snapshot,
  view: View,
  start: Int,
  end: Int,
) -> Bool {
  every address in 0..address_count {
    if start <= address < end and before.get(view, address) != after.get(view, address) {
      pages.has(page_behind(view, page_of(address)))
    }
  }
}
