// What changed from the end of one frame to the end of the next.
must not panic

import ./memory { Bank, Snapshot, Span, View, address_count, bank_count, bank_size, windows_start }
import ./page { first_window_page, page_behind, page_count, page_of, page_size, pages_per_bank }
import ./unchanged { UnchangedRuns }

// Comparing whole snapshots is cheap at this size. Unlike a list of writes, it needs no special
// case for a bank switch, a bank that's in two windows, or a write that was undone within the
// frame.
pub type Diff {
  pub readonly before: Snapshot,
  pub readonly after: Snapshot,
  pub readonly changed_pages: Set<Int>,
  unchanged: UnchangedRuns,
}
  claim @unchanged.skips_no_change(@before, @after)
  claim every view: View, address: Int {
    @before.get(view, address) == @after.get(view, address)
      or @changed_pages.has(page_behind(view, page_of(address)))
  }

pub fn Diff.new(take before: Snapshot, take after: Snapshot) -> Diff {
  var changed_pages = changes_among(before, after, none, 0, page_count)
  unchanged = UnchangedRuns(before, after, changed_pages)
  for bank in 0..bank_count {
    invariant lists_changes(changed_pages, before, after, none, 0, address_count)
    invariant every done in 0..bank {
      lists_changes(changed_pages, before, after, done, windows_start, windows_start + bank_size)
    }

    changed_pages.append(changes_among(before, after, bank, first_window_page, pages_per_bank))
  }

  // A bank's byte is the same through every window, and work RAM is the same in every view.
  prove every bank: Bank, address: Int {
    before.get(bank, address) == after.get(bank, address)
      or changed_pages.has(page_behind(bank, page_of(address)))
  } by {
    if windows_start <= address < address_count {
      spec first = windows_start + address % bank_size
      prove before.get(bank, address) == before.get(bank, first)
        and after.get(bank, address) == after.get(bank, first)
      prove page_behind(bank, page_of(address)) == page_behind(bank, page_of(first))
    } else {
      prove before.get(bank, address) == before.get(none, address)
        and after.get(bank, address) == after.get(none, address)
    }
  }

  Diff { before, after, changed_pages: Set.of(changed_pages), unchanged }
}

// Which of `count` pages in a view have changed.
fn changes_among(
  before: Snapshot,
  after: Snapshot,
  view: View,
  first: Int,
  count: Int,
) -> List<Int> {
  proved require 0 <= first < page_count, 0 <= count <= page_count - first
  claim lists_changes(result, before, after, view, first * page_size, (first + count) * page_size)

  var changed = List<Int>()
  for page in first..first + count {
    if before.differs(after, Span { view, start: page * page_size, size: page_size }) {
      changed.push(page_behind(view, page))
    }
  }

  changed
}

pub fn Diff.touches(self, spans: [Span]) -> Bool {
  claim result == not @before.agrees_on(@after, spans)

  spans.any(span => not @unchanged.covers(span) and @before.differs(@after, span))
}

// Each byte from `start` up to `end` in this view is unchanged, or else `pages` has its page.
spec fn lists_changes(
  pages: [Int],
  before: Snapshot,
  after: Snapshot,
  view: View,
  start: Int,
  end: Int,
) -> Bool {
  every address in 0..address_count {
    if start <= address < end and before.get(view, address) != after.get(view, address) {
      pages.has(page_behind(view, page_of(address)))
    }
  }
}
