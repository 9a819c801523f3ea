// A run is the sorted entries of one table, index or summary, kept as pages in a file of its own.
// This module reads runs, and run_writer changes them.
import io
import ./pages { Layout, Page, PageRef }
import ./spans { Span, SpanSet, is_in, is_within }

pub data Run {
  file_name: Text,
  layout: Layout,
  pages: List<PageRef>,  // In order. Their ranges of keys cover every key, with no overlap.
  file_size: Int = 0,    // No catalog that was saved has had a page past this.
}

pub fn Run.new(file_name: Str, layout: Layout) -> Run {
  empty = PageRef {
    keys: Span.everything(),
    offset: 0,
    size: 0,
    count: 0,
    checksum: pages.checksum([]),
  }

  Run { file_name, layout, pages: [empty] }
}

// Whether the ranges of these pages cover every key, in order, with no gap and no overlap.
pub fn cover_every_key(refs: [PageRef]) -> Bool {
  claim result == are_in_order(refs)

  not refs.is_empty()
    and refs[0].keys.low.is_empty()
    and refs[refs.size - 1].keys.high == Span.everything().high
    and refs.all(ref => not ref.keys.is_empty())
    and every at in 1..refs.size { refs[at - 1].keys.high == refs[at].keys.low }
}

pub spec fn are_in_order(refs: [PageRef]) -> Bool {
  refs.size > 0
    and refs[0].keys.low == []
    and refs[refs.size - 1].keys.high == [0xff]
    and (every ref in refs { ref.keys.low.less(ref.keys.high) })
    and (every at in 1..refs.size { refs[at - 1].keys.high == refs[at].keys.low })
}

pub fn Run.count(self) -> Int { @pages.sum(ref => ref.count) }

// Returns the position of the page that a key belongs in.
pub fn Run.page_of(self, key: [u8]) -> Int {
  @pages.partition_point(ref => not key.less(ref.keys.high))
}

pub type Lookup = found(List<u8>) | absent | unreadable(Span)

pub type RunReader {
  pub readonly run: read Run,
  file: io.File?,
  latest: (Int, Page?)? = none,  // The page that `get` read last, and its position.
}
  claim are_in_order(@run.pages)

// If the file is missing, or the disk fails to open it, each page that should be in it fails its
// checks. A failing disk gives the reason `other`.
pub fn Run.open(self, folder: Path) -> RunReader {
  from self
  require cover_every_key(@pages)
  claim if succeeds { identical(result.run, self) }

  file = io.open("{folder}/{@file_name}") catch io.Error { reason: :missing | :other, .. } {
    return RunReader { run: self, file: none }
  }

  RunReader { run: self, file }
}

// Returns none if the page fails its checks, or the disk fails to read it. A second try may differ.
pub fn RunReader.page(self, position: Int) -> Page? {
  require 0 <= position < @run.pages.size
  claim if succeeds and result is some(passed) { passed.matches(@run.pages[position]) }

  ref = @run.pages[position]
  bytes: List<u8> = if ref.size == 0 {
    []
  } else {
    try ((try @file).read_exact(ref.offset, ref.size) catch io.Error { reason: :other, .. } {
      none
    })
  }

  pages.verify(bytes, ref, @run.layout)
}

// Looking keys up in order reads each page only once.
pub fn RunReader.get(edit self, key: [u8]) -> Lookup {
  position = @run.page_of(key)
  if @latest?.0 != position { @latest = (position, @page(position)) }
  some((_, some(page))) = @latest else return :unreadable(@run.pages[position].keys)
  at = page.find(key) else return :absent
  :found(copy page.value(at))
}

// Returns the value under each item's key, if any. `refuse` is given a key that's in a bad page.
pub fn Run.values_under<T, E>(
  self,
  folder: Path,
  items: [T],
  key_of: fn(T) -> [u8],
  refuse: fn([u8]) -> never fails E,
) -> List<List<u8>?> {
  var reader = @open(folder)
  items.map(item => match take reader.get(key_of(item)) {
    :found(value) => some(value)
    :absent => none
    :unreadable(_) => refuse(key_of(item))
  })
}

// Visits the key and the value of each entry in `wanted`, in order, apart from those in pages that
// fail their checks. Returns the ranges of those pages.
pub fn RunReader.scan<E>(self, wanted: SpanSet, visit: fn([u8], [u8]) fails E) -> List<Span> {
  // Nothing is visited but a wanted key, from a page that has passed its checks.
  claim before hand_over(passed, its_ref, given, _, _) {
    passed.matches(its_ref) and is_in(given, wanted.spans)
  }

  // Each page that fails its checks is reported, and nothing else is.
  claim if succeeds {
    every RunReader.page(_, position) returned page {
      page is not none or (@run.pages.get(position) is some(ref) and result.has(ref.keys))
    }
  }

  claim if succeeds {
    every keys in result {
      any RunReader.page(_, position) returned none { @run.pages.get(position)?.keys == keys }
    }
  }

  // No wanted key is passed over: its page is either reported or visited.
  claim if succeeds {
    every key: List<u8> {
      not (is_in(key, wanted.spans) and is_within(key, Span.everything()))
        or is_in(key, result)
        or any visit_page(_, ref, asked, _) returned _ {
          is_within(key, ref.keys) and identical(asked, wanted)
        }
    }
  }

  var unreadable = List<Span>()
  for position, ref in @run.pages {
    invariant every key: List<u8> {
      position == 0
        or not (is_in(key, wanted.spans) and key.less(@run.pages[position - 1].keys.high))
        or is_in(key, unreadable)
        or any visit_page(_, its_ref, asked, _) returned _ {
          is_within(key, its_ref.keys) and identical(asked, wanted)
        }
    }

    if not wanted.overlaps(ref.keys) { continue }
    match @page(position) {
      some(page) => visit_page(page, ref, wanted, visit)
      none => unreadable.push(ref.keys)
    }
  }

  unreadable
}

fn visit_page<E>(page: Page, ref: PageRef, wanted: SpanSet, visit: fn([u8], [u8]) fails E) {
  // Each of its wanted entries is visited.
  claim if succeeds {
    every at in 0..page.count() {
      if is_in(page.key(at), wanted.spans) {
        hand_over(key: page.key(at), value: page.value(at)) called
      }
    }
  }

  is_all_wanted = wanted.covers(ref.keys)
  for at in 0..page.count() {
    key = page.key(at)
    prove if page.matches(ref) { is_within(key, ref.keys) }
    if is_all_wanted or wanted.has(key) { hand_over(page, ref, key, page.value(at), visit) }
  }
}

// Every visit goes through here, so that `scan` can make a claim about its visits.
fn hand_over<E>(_page: Page, _ref: PageRef, key: [u8], value: [u8], visit: fn([u8], [u8]) fails E) {
  visit(key, value)
}
