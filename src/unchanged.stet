// A shortcut for a diff. A frame may ask about every span of every watch, and this clears most of
// them in a single step. It only knows the game's own view.
must not panic

import ./memory { Snapshot, Span, address_count }
import ./page { page_count, page_of, page_size }

// Each address begins a run of unchanged bytes, which may be empty. `ends` has the offset in its
// page that the run stops just short of. That says nothing of the byte at the offset itself.
pub type UnchangedRuns { ends: List<u8> } where ends.size == address_count

// An end is kept in one byte, for speed. So no run includes its page's last byte, and a span that
// does is always compared.
const last_offset = u8(page_size - 1)

pub fn UnchangedRuns.new(before: Snapshot, after: Snapshot, changed_pages: [Int]) -> UnchangedRuns {
  proved require every page in changed_pages { 0 <= page < page_count }
  proved require every address in 0..address_count {
    before.get(none, address) == after.get(none, address) or changed_pages.has(page_of(address))
  }

  claim result.skips_no_change(before, after)

  var ends = List.filled(address_count, last_offset)
  for at, page in changed_pages {
    var end = last_offset
    for offset in reverse 0..page_size {
      invariant agree_until(before, after, page * page_size + offset, end) or offset == page_size
      invariant every start in 0..address_count {
        page * page_size <= start < page * page_size + offset
          or changed_pages[at + 1..].has(page_of(start))
          or agree_until(before, after, start, ends[start])
      }

      address = page * page_size + offset
      if before.get(none, address) != after.get(none, address) { end = u8(offset) }
      ends[address] = end
    }
  }

  UnchangedRuns { ends }
}

// A span that no run covers may be unchanged too.
pub fn UnchangedRuns.covers(self, span: Span) -> Bool {
  claim every before: Snapshot, after: Snapshot {
    if result and @skips_no_change(before, after) { before.agrees(after, span) }
  }

  span.view is none
    and 0 <= span.start < address_count
    and span.start % page_size + span.size <= @ends[span.start]
}

pub spec fn UnchangedRuns.skips_no_change(self, before: Snapshot, after: Snapshot) -> Bool {
  every start in 0..address_count { agree_until(before, after, start, @ends[start]) }
}

// Nothing in the game's view has changed from `start` up to this offset in its page.
spec fn agree_until(before: Snapshot, after: Snapshot, start: Int, offset: Int) -> Bool {
  every address in start..page_of(start) * page_size + offset {
    before.get(none, address) == after.get(none, address)
  }
}
