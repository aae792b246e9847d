// An index from each page of memory to the names of the watches that depend on it.
must not panic

import ./diff { page_of }
import ./memory { Span }

pub type Readers { by_page: Map<Int, Set<Text>> = Map() }

pub fn Readers.new() -> Readers { Readers {} }

pub fn Readers.add(edit self, name: Str, spans: [Span]) {
  claim @covers(name, spans)
  claim @keeps_others(old self, name)

  pages = pages_of(spans)
  for at, page in pages {
    invariant every done in pages[..at] { @has(done, name) }
    invariant @keeps_others(old self, name)

    @by_page.get_or_insert(page, Set()).add(name)
  }
}

pub fn Readers.remove(edit self, name: Str, spans: [Span]) {
  claim @keeps_others(old self, name)

  for page in pages_of(spans) {
    invariant @keeps_others(old self, name)

    edit names = @by_page.get(page) else continue  // Two spans may share a page.
    names.swap_remove(name)
    if names.is_empty() { @by_page.swap_remove(page) }
  }
}

pub fn Readers.of_pages(self, pages: [Int]) -> Set<Text> {
  claim every page in pages {
    every name: Text {
      if @has(page, name) { result.has(name) }
    }
  }

  var found = Set<Text>()
  for at, page in pages {
    invariant every done in pages[..at] {
      every name: Text {
        if @has(done, name) { found.has(name) }
      }
    }

    if @by_page.get(page) is some(names) { found.add_all(names) }
  }

  found
}

fn pages_of(spans: [Span]) -> List<Int> {
  claim every span in spans {
    every address in span.start..span.end() { result.has(page_of(address)) }
  }

  var pages = List<Int>()
  for at, span in spans {
    invariant every done in spans[..at] {
      every address in done.start..done.end() { pages.has(page_of(address)) }
    }

    pages.append(pages_under(span))
  }

  pages
}

fn pages_under(span: Span) -> List<Int> {
  claim every address in span.start..span.end() { result.has(page_of(address)) }

  var pages = List<Int>()
  for page in page_of(span.start)..page_of(span.end() - 1) + 1 {
    invariant every done in page_of(span.start)..page { pages.has(done) }

    pages.push(page)
  }

  pages
}

pub spec fn Readers.has(self, page: Int, name: Str) -> Bool {
  @by_page.get(page) is some(names) and names.has(name)
}

pub spec fn Readers.covers(self, name: Str, spans: [Span]) -> Bool {
  every span in spans {
    every address in span.start..span.end() { @has(page_of(address), name) }
  }
}

pub spec fn Readers.keeps_others(self, before: Readers, name: Str) -> Bool {
  every page: Int, other: Text {
    if other != name and before.has(page, other) { @has(page, other) }
  }
}
