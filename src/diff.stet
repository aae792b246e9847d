// What changed from the end of one frame to the end of the next.
must not panic

import ./memory { Bank, Snapshot, Span, View, address_count, bank_count, bank_size, windows_start }
import ./page { first_window_page, page_behind, page_count, page_of, page_size, pages_per_bank }

// For each address in the game's own view, where in its page the next change may be. A frame may
// ask about every span of every watch, and this clears most of them in a single step.
type NextChanges = List<u8> where it.size == address_count

const end_of_page: u8 = 255

// Comparing whole snapshots is cheap at this size. Unlike a list of writes, it needs no special
// case for a bank switch, a bank that's in two windows, or a write that was undone within the
// frame.
pub type Diff {
  pub readonly before: Snapshot,
  pub readonly after: Snapshot,
  pub readonly changed_pages: Set<Int>,
  next_changes: NextChanges,
}
  claim skips_no_change(@next_changes, @before, @after)
  claim every view: View, address: Int {
    @before.get(view, address) == @after.get(view, address)
      or @changed_pages.has(page_behind(view, page_of(address)))
  }

pub fn Diff.new(take before: Snapshot, take after: Snapshot) -> Diff {
  var changed_pages = changes_among(before, after, none, 0, page_count)
  next_changes = next_changes_in(before, after, changed_pages)
  for bank in 0..bank_count {
    invariant lists_changes(changed_pages, before, after, none, 0, address_count)
    invariant every done in 0..bank {
      lists_changes(changed_pages, before, after, done, windows_start, windows_start + bank_size)
    }

    changed_pages.append(changes_among(before, after, bank, first_window_page, pages_per_bank))
  }

  // A bank's byte is the same through every window, and work RAM is the same in every view.
  prove every bank: Bank, address: Int {
    before.get(bank, address) == after.get(bank, address)
      or changed_pages.has(page_behind(bank, page_of(address)))
  } by {
    if windows_start <= address < address_count {
      spec first = windows_start + address % bank_size
      prove before.get(bank, address) == before.get(bank, first)
        and after.get(bank, address) == after.get(bank, first)
      prove page_behind(bank, page_of(address)) == page_behind(bank, page_of(first))
    } else {
      prove before.get(bank, address) == before.get(none, address)
        and after.get(bank, address) == after.get(none, address)
    }
  }

  Diff { before, after, changed_pages: Set.of(changed_pages), next_changes }
}

// Which of `count` pages in a view have changed.
fn changes_among(
  before: Snapshot,
  after: Snapshot,
  view: View,
  first: Int,
  count: Int,
) -> List<Int> {
  proved require 0 <= first < page_count, 0 <= count <= page_count - first
  claim lists_changes(result, before, after, view, first * page_size, (first + count) * page_size)

  var changed = List<Int>()
  for page in first..first + count {
    if before.differs(after, Span { view, start: page * page_size, size: page_size }) {
      changed.push(page_behind(view, page))
    }
  }

  changed
}

fn next_changes_in(before: Snapshot, after: Snapshot, changed_pages: [Int]) -> NextChanges {
  proved require every page in changed_pages { 0 <= page < page_count }
  proved require lists_changes(changed_pages, before, after, none, 0, address_count)
  claim skips_no_change(result, before, after)

  var next = List.filled(address_count, end_of_page)
  for at, page in changed_pages {
    var found = end_of_page
    for offset in reverse 0..page_size {
      invariant agree_until(before, after, page * page_size + offset, found) or offset == page_size
      invariant every start in 0..address_count {
        page * page_size <= start < page * page_size + offset
          or changed_pages[at + 1..].has(page_of(start))
          or agree_until(before, after, start, next[start])
      }

      address = page * page_size + offset
      if before.get(none, address) != after.get(none, address) { found = u8(offset) }
      next[address] = found
    }
  }

  next
}

pub fn Diff.touches(self, spans: [Span]) -> Bool {
  claim result == not @before.agrees_on(@after, spans)

  spans.any(span => not @ends_before_next_change(span) and @before.differs(@after, span))
}

fn Diff.ends_before_next_change(self, span: Span) -> Bool {
  claim if result { @before.agrees(@after, span) }

  span.view is none
    and 0 <= span.start < address_count
    and span.start % page_size + span.size <= @next_changes[span.start]
}

spec fn skips_no_change(next: [u8], before: Snapshot, after: Snapshot) -> Bool {
  next.size == address_count
    and every start in 0..address_count { agree_until(before, after, start, next[start]) }
}

// Nothing in the game's view has changed from `start` up to this offset in its page.
spec fn agree_until(before: Snapshot, after: Snapshot, start: Int, offset: Int) -> Bool {
  every address in start..page_of(start) * page_size + offset {
    before.get(none, address) == after.get(none, address)
  }
}

// Each byte from `start` up to `end` in this view is unchanged, or else `pages` has its page.
spec fn lists_changes(
  pages: [Int],
  before: Snapshot,
  after: Snapshot,
  view: View,
  start: Int,
  end: Int,
) -> Bool {
  every address in 0..address_count {
    if start <= address < end and before.get(view, address) != after.get(view, address) {
      pages.has(page_behind(view, page_of(address)))
    }
  }
}
