// Numbers the pages of memory. Changes are matched to watches a page at a time, and only then byte
// by byte.
must not panic

import ./memory { View, address_count, bank_size, max_span_end, windows_start }

pub const page_size = 256
pub const page_count = address_count / page_size
pub const first_window_page = windows_start / page_size
pub const pages_per_bank = bank_size / page_size

// A span may run past the last address, so the banks' numbers begin beyond any page that it
// reaches.
const first_bank_page = max_span_end / page_size + 1

pub fn page_of(address: Int) -> Int { address.floor_div(page_size) }

// The page that a view has in this page's place. A bank's pages have numbers of their own, which
// are the same through every window, and all views share the pages of work RAM.
pub fn page_behind(view: View, page: Int) -> Int {
  bank = view else return page
  if not (first_window_page <= page < page_count) { return page }
  first_bank_page + bank * pages_per_bank + page % pages_per_bank
}
