// An index from each page of memory to the names of the watches that depend on it.
must not panic

import ./diff { page_behind, page_of }
import ./memory { Span }

pub type Readers { by_page: Map<Int, Set<Text>> = Map() }

pub fn Readers.new() -> Readers { Readers {} }

pub fn Readers.add(edit self, name: Str, spans: [Span]) {
  claim every page: Int, other: Text {
    @has(page, other) == ((old self).has(page, other) or (other == name and reaches(spans, page)))
  }

  pages = pages_of(spans)
  for at, page in pages {
    invariant every any_page: Int, other: Text {
      @has(any_page, other)
        == ((old self).has(any_page, other) or (other == name and pages[..at].has(any_page)))
    }

    @by_page.get_or_insert(page, Set()).add(name)
  }
}

pub fn Readers.remove(edit self, name: Str, spans: [Span]) {
  claim every page: Int, other: Text {
    @has(page, other)
      == ((old self).has(page, other) and not (other == name and reaches(spans, page)))
  }

  pages = pages_of(spans)
  for at, page in pages {
    invariant every any_page: Int, other: Text {
      @has(any_page, other)
        == ((old self).has(any_page, other) and not (other == name and pages[..at].has(any_page)))
    }

    edit names = @by_page.get(page) else continue  // Two spans may share a page.
    names.swap_remove(name)
    if names.is_empty() { @by_page.swap_remove(page) }
  }
}

pub fn Readers.of_pages(self, pages: Set<Int>) -> Set<Text> {
  claim every name: Text {
    result.has(name) == any page in pages { @has(page, name) }
  }

  // A frame may change thousands of the banks' pages, which mustn't slow a tool that reads none.
  var found = Set<Text>()
  if @by_page.size < pages.size {
    for page, names in @by_page {
      invariant every name: Text {
        found.has(name) == any done in pages { not _rest.has(done) and @has(done, name) }
      }

      if pages.has(page) { found.add_all(names) }
    }
  } else {
    for page in pages {
      invariant every name: Text {
        found.has(name) == any done in pages { not _rest.has(done) and @has(done, name) }
      }

      if @by_page.get(page) is some(names) { found.add_all(names) }
    }
  }

  found
}

fn pages_of(spans: [Span]) -> List<Int> {
  claim every page: Int { result.has(page) == reaches(spans, page) }

  var pages = List<Int>()
  for span in spans { pages.append(pages_under(span)) }

  pages
}

fn pages_under(span: Span) -> List<Int> {
  claim every page: Int { result.has(page) == lies_on(span, page) }

  var pages = List<Int>()
  for page in page_of(span.start)..page_of(span.end() - 1) + 1 {
    pages.push(page_behind(span.view, page))
  }

  pages
}

pub spec fn Readers.has(self, page: Int, name: Str) -> Bool {
  @by_page.get(page) is some(names) and names.has(name)
}

pub spec fn reaches(spans: [Span], page: Int) -> Bool {
  any span in spans { lies_on(span, page) }
}

spec fn lies_on(span: Span, page: Int) -> Bool {
  any place in page_of(span.start)..=page_of(span.end() - 1) {
    page_behind(span.view, place) == page
  }
}
