// An index from each page of memory to the watches that depend on it, by their positions in a
// watchlist. A page takes at most one bit for each position, however many watches have come and
// gone.
must not panic

import bitset { BitSet }
import ./memory { Span }
import ./page { page_behind, page_of }
import ./spare { Spare }

pub type Readers { by_page: Map<Int, BitSet> = Map(), spare: Spare = Spare() }

pub fn Readers.new() -> Readers { Readers {} }

pub fn Readers.add(edit self, position: Size, spans: [Span]) {
  claim every page: Int, other: Int {
    @has(page, other)
      == ((old self).has(page, other) or (other == position and reaches(spans, page)))
  }

  pages = pages_of(spans)
  for at, page in pages {
    invariant every any_page: Int, other: Int {
      @has(any_page, other)
        == ((old self).has(any_page, other) or (other == position and pages[..at].has(any_page)))
    }

    @by_page.get_or_insert(page, BitSet()).add(position)
  }
}

pub fn Readers.remove(edit self, position: Size, spans: [Span]) {
  claim every page: Int, other: Int {
    @has(page, other)
      == ((old self).has(page, other) and not (other == position and reaches(spans, page)))
  }

  pages = pages_of(spans)
  for at, page in pages {
    invariant every any_page: Int, other: Int {
      @has(any_page, other)
        == ((old self).has(any_page, other)
          and not (other == position and pages[..at].has(any_page)))
    }

    edit positions = @by_page.get(page) else continue  // Two spans may share a page.
    positions.remove(position)
    if positions.is_empty() {
      @by_page.swap_remove(page)
      @spare.note_removal(edit @by_page)
    }
  }
}

pub fn Readers.of_pages(self, pages: Set<Int>) -> List<Size> {
  claim every position: Size {
    result.has(position) == any page in pages { @has(page, position) }
  }

  claim every at in 1..result.size { result[at - 1] < result[at] }

  // A frame may change thousands of the banks' pages, which mustn't slow a tool that reads none.
  var found = BitSet()
  if @by_page.size < pages.size {
    for page, positions in @by_page {
      invariant every position: Int {
        found.has(position) == any done in pages { not _rest.has(done) and @has(done, position) }
      }

      if pages.has(page) { found.add_all(positions) }
    }
  } else {
    for page in pages {
      invariant every position: Int {
        found.has(position) == any done in pages { not _rest.has(done) and @has(done, position) }
      }

      if @by_page.get(page) is some(positions) { found.add_all(positions) }
    }
  }

  found.list()
}

fn pages_of(spans: [Span]) -> List<Int> {
  claim every page: Int { result.has(page) == reaches(spans, page) }

  var pages = List<Int>()
  for span in spans { pages.append(pages_under(span)) }

  pages
}

fn pages_under(span: Span) -> List<Int> {
  claim every page: Int { result.has(page) == lies_on(span, page) }

  var pages = List<Int>()
  for page in page_of(span.start)..page_of(span.end() - 1) + 1 {
    pages.push(page_behind(span.view, page))
  }

  pages
}

pub spec fn Readers.has(self, page: Int, position: Int) -> Bool {
  @by_page.get(page) is some(positions) and positions.has(position)
}

pub spec fn reaches(spans: [Span], page: Int) -> Bool {
  any span in spans { lies_on(span, page) }
}

spec fn lies_on(span: Span, page: Int) -> Bool {
  any place in page_of(span.start)..=page_of(span.end() - 1) {
    page_behind(span.view, place) == page
  }
}
