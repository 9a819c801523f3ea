// A run is the sorted entries of one table, index or summary, kept as pages in a file of its own.
// This module reads runs, and run_writer changes them.
import io
import ./pages { Layout, Page, PageRef }
import ./spans { Span, SpanSet }

pub data Run {
  file_name: Text,
  layout: Layout,
  pages: List<PageRef>,  // In order. Their ranges of keys cover every key, with no overlap.
  file_size: Int = 0,    // No catalog that was saved has had a page past this.
}

pub fn Run.new(file_name: Str, layout: Layout) -> Run {
  empty = PageRef {
    keys: Span.everything(),
    offset: 0,
    size: 0,
    count: 0,
    checksum: pages.checksum([]),
  }

  Run { file_name, layout, pages: [empty] }
}

pub fn Run.count(self) -> Int { @pages.sum(ref => ref.count) }

// Returns the position of the page that a key belongs in.
pub fn Run.page_of(self, key: [u8]) -> Int {
  @pages.partition_point(ref => not key.less(ref.keys.high))
}

pub type Lookup = found(List<u8>) | absent | unreadable(Span)

pub type RunReader {
  run: read Run,
  file: io.File?,
  latest: (Int, Page?)? = none,  // The page that `get` read last, and its position.
}

// If the file is missing, each page that should be in it fails its checks.
pub fn Run.open(self, folder: Path) -> RunReader {
  from self

  file = io.open("{folder}/{@file_name}") catch io.Error { reason: :missing, .. } {
    return RunReader { run: self, file: none }
  }

  RunReader { run: self, file }
}

// Returns none if the page fails its checks.
pub fn RunReader.page(self, position: Int) -> Page? {
  require 0 <= position < @run.pages.size
  claim if succeeds and result is some(passed) { passed.matches(@run.pages[position]) }

  ref = @run.pages[position]
  bytes: List<u8> = if ref.size == 0 {
    []
  } else {
    try (try @file).read_exact(ref.offset, ref.size)
  }

  pages.verify(bytes, ref, @run.layout)
}

// Looking keys up in order reads each page only once.
pub fn RunReader.get(edit self, key: [u8]) -> Lookup {
  position = @run.page_of(key)
  if @latest?.0 != position { @latest = (position, @page(position)) }
  some((_, some(page))) = @latest else return :unreadable(@run.pages[position].keys)
  at = page.find(key) else return :absent
  :found(copy page.value(at))
}

// Visits the key and the value of each entry in `wanted`, in order, apart from those in pages that
// fail their checks. Returns the ranges of those pages.
pub fn RunReader.scan<E>(self, wanted: SpanSet, visit: fn([u8], [u8]) fails E) -> List<Span> {
  // Nothing is visited but a wanted key, from a page that has passed its checks.
  claim before hand_over(passed, its_ref, given, _, _) {
    passed.matches(its_ref) and spans.is_in(given, wanted.spans)
  }

  var unreadable = List<Span>()
  for position, ref in @run.pages {
    if not wanted.overlaps(ref.keys) { continue }
    page = @page(position) else {
      unreadable.push(ref.keys)
      continue
    }

    is_all_wanted = wanted.covers(ref.keys)
    for at in 0..page.count() {
      key = page.key(at)
      prove spans.is_within(key, ref.keys)
      if is_all_wanted or wanted.has(key) { hand_over(page, ref, key, page.value(at), visit) }
    }
  }

  unreadable
}

// Every visit goes through here, so that `scan` can make a claim about its visits.
fn hand_over<E>(_page: Page, _ref: PageRef, key: [u8], value: [u8], visit: fn([u8], [u8]) fails E) {
  visit(key, value)
}
