// Finds where a table and its derived copies disagree, without deciding which is right.
//
// One scan of the table gives a checksum for every range of every copy, where a range is the keys
// of one of the copy's pages. Only the ranges whose checksums differ are then derived in full, by
// as few more scans as fit in memory, and compared entry by entry.
import ./catalog { Derived, Table }
import ./cells
import ./derive { Collector, Request }
import ./differences { Difference, values_by_key }
import ./failure { fail_unsteady }
import ./pages { Entry, Page, PageRef }
import ./plan
import ./runs { RunReader, are_in_order }
import ./shapes
import ./spans { Span, SpanSet, is_within }
import ./tallies { Tally }

pub data Survey {
  unreadable: List<Span>,           // The ranges of the table's pages that fail their checks.
  checksum: u64,                    // The sum of the checksums of the rows in the others.
  copies: List<CopySurvey>,         // For each of the table's derived copies.
  rescans: List<List<Range>> = [],  // The ranges that each scan after the first was for.
}

// The keys of one page of one derived copy, and how many entries it takes to examine or rebuild.
pub data Range { derived: Int, page: Int, size: Size }

pub data CopySurvey {
  // Any group could have rows in an unreadable page of the table, so a summary can't be compared
  // then. An index still can, apart from its entries for those rows.
  is_compared: Bool,
  unreadable: List<Range> = [],
  by_page: List<List<Difference>>,  // The differences in the range of each of its pages.
}

pub fn CopySurvey.mismatched_count(self) -> Size { @by_page.count(range => not range.is_empty()) }

// Whether all of it was compared, and matches the table.
pub fn CopySurvey.is_sound(self) -> Bool {
  @is_compared and @unreadable.is_empty() and @mismatched_count() == 0
}

// The keys in the pages that couldn't be read, of the derived copy at this position.
pub fn Survey.unread_keys(self, source: Table, at: Int) -> SpanSet {
  SpanSet.of(@copies[at].unreadable.map(range => source.derived[at].run.pages[range.page].keys))
}

// Returns the name of a derived copy that had a page which couldn't be read, if any did.
pub fn Survey.unread_copy(self, source: Table) -> Text? {
  claim (result is none) == every one in @copies { one.unreadable.is_empty() }

  at = try @copies.find_where(one => not one.unreadable.is_empty())
  source.derived[at].name
}

// How many differences there are under this key, in all the ranges together.
pub spec fn times_found(key: [u8], by_page: [List<Difference>]) -> Int {
  by_page.sum(range => range.count(one => one.key == key))
}

pub spec fn is_found(key: [u8], found: CopySurvey) -> Bool {
  any range in found.by_page {
    any one in range { one.key == key }
  }
}

// Whether these differences have no key twice, and none outside the span.
spec fn fits_range(found: [Difference], keys: Span) -> Bool {
  every key: List<u8> {
    found.count(one => one.key == key) <= if is_within(key, keys) { 1 } else { 0 }
  }
}

spec fn fits_pages(by_page: [List<Difference>], refs: [PageRef]) -> Bool {
  by_page.size == refs.size and every at in 0..refs.size { fits_range(by_page[at], refs[at].keys) }
}

spec fn fits_table(copies: [CopySurvey], derived: [Derived]) -> Bool {
  copies.size == derived.size and every at in 0..copies.size {
    are_in_order(derived[at].run.pages) and fits_pages(copies[at].by_page, derived[at].run.pages)
  }
}

// The pages' ranges don't overlap, so no two of them can have a difference under the same key.
proof fn found_once(key: List<u8>, by_page: [List<Difference>], refs: [PageRef], count: Int) {
  require are_in_order(refs), fits_pages(by_page, refs), 0 <= count <= refs.size
  claim times_found(key, by_page[..count])
    <= if count > 0 and key.less(refs[count - 1].keys.high) { 1 } else { 0 }
  decreases count

  if count > 0 { found_once(key, by_page, refs, count - 1) }
}

// What the first scan says that a derived copy should hold.
data Expected {
  tallies: List<Tally>,      // For each of its pages.
  groups: List<Entry> = [],  // A summary's entries, which have to be worked out in full anyway.
}

// `budget` is the most entries that one scan should derive and compare.
pub fn of_table(folder: Path, source: Table, budget: Size) -> Survey {
  // No key of any copy is found twice.
  claim if succeeds {
    result.copies.size == source.derived.size and every one in result.copies {
      every key: List<u8> { times_found(key, one.by_page) <= 1 }
    }
  }

  // Nothing that was found is dropped: a bad page of the table or of a copy, or a difference.
  claim if succeeds {
    last tally_table returned first and first.unreadable == result.unreadable
  }

  claim if succeeds {
    every at in 0..source.derived.size {
      any compare_pages(_, _, asked, _, _) returned first {
        asked == at and first.found.unreadable == result.copies[at].unreadable
      }
    }
  }

  claim if succeeds { keeps_examined(result.copies) }

  FirstScan { unreadable, checksum, expected } = tally_table(folder, source)
  lost = SpanSet.of(unreadable)
  var survey = Survey { unreadable, checksum, copies: [] }, to_rescan = List<Range>()
  for at in 0..source.derived.size {
    invariant fits_table(survey.copies, source.derived[..at])

    Comparison { found, to_rescan: mismatched } =
      compare_pages(folder, source, at, expected[at], lost)
    survey.copies.push(found)
    to_rescan.append(mismatched)
  }

  var waiting = to_rescan[..]
  while not waiting.is_empty() {
    count = plan.jobs_in_scan(waiting.map(range => range.size), budget)
    rescan(folder, source, waiting[..count], edit survey)
    waiting = waiting[count..]
  }

  prove every at in 0..survey.copies.size {
    every key: List<u8> { times_found(key, survey.copies[at].by_page) <= 1 }
  } by {
    refs = source.derived[at].run.pages
    found_once(key, survey.copies[at].by_page, refs, refs.size)
  }

  survey
}

// Whether each difference that `examine` has found so far is there, in its range.
spec fn keeps_examined(copies: [CopySurvey]) -> Bool {
  every examine(_, at, position, _, _, _) returned found {
    0 <= at < copies.size and is_kept(found, position, copies[at].by_page)
  }
}

spec fn is_kept(found: [Difference], position: Int, by_page: [List<Difference>]) -> Bool {
  0 <= position < by_page.size and (found.is_empty() or by_page[position] == found)
}

data Comparison {
  found: CopySurvey,
  to_rescan: List<Range>,  // The ranges that differ, and need another scan to say how.
}

// Compares each page of one copy with its tally.
fn compare_pages(
  folder: Path,
  source: Table,
  at: Int,
  expected: Expected,
  lost: SpanSet,
) -> Comparison {
  require 0 <= at < source.derived.size
  proved require pages.are_sorted(expected.groups)
  claim if succeeds {
    are_in_order(source.derived[at].run.pages)
      and fits_pages(result.found.by_page, source.derived[at].run.pages)
  }

  claim if succeeds {
    every examine(_, own, position, _, _, _) returned found {
      own == at and is_kept(found, position, result.found.by_page)
    }
  }

  // Each page is read, and is reported if it fails its checks.
  claim if succeeds {
    every position in 0..source.derived[at].run.pages.size {
      RunReader.page(position: position) returned some(_)
        or any range in result.found.unreadable { range.page == position }
    }
  }

  derived = source.derived[at]
  var found = CopySurvey {
    is_compared: derived.shape.role is :index or lost.is_empty(),
    by_page: List.filled(derived.run.pages.size, List<Difference>()),
  }

  var to_rescan = List<Range>()
  reader = derived.run.open(folder)
  for position in 0..derived.run.pages.size {
    invariant fits_pages(found.by_page, derived.run.pages)

    tally = expected.tallies[position]
    page = reader.page(position) else {
      found.unreadable.push(Range { derived: at, page: position, size: tally.count })
      continue
    }

    if not found.is_compared or tally_page(page, lost) == tally { continue }
    match derived.shape.role {
      :index =>
        to_rescan.push(Range { derived: at, page: position, size: tally.count + page.count() })
      :summary =>
        found.by_page[position] = examine(source, at, position, expected.groups, page, lost)
    }
  }

  Comparison { found, to_rescan }
}

data FirstScan {
  unreadable: List<Span>,    // The ranges of the table's pages that fail their checks.
  checksum: u64,             // The sum of the checksums of the rows in the others.
  expected: List<Expected>,  // For each derived copy.
}

// Makes the first scan, which all the derived copies share.
fn tally_table(folder: Path, source: Table) -> FirstScan {
  claim if succeeds {
    last RunReader.scan returned bad and result.unreadable == bad
  }

  claim if succeeds {
    every one in result.expected { pages.are_sorted(one.groups) }
  }

  var expected =
    source.derived.map(one => Expected { tallies: List.filled(one.run.pages.size, Tally {}) })
  var collectors = source.derived.map(one => {
    Collector.new(Request { shape: one.shape, keys: SpanSet.everything() })
  })

  var index_key = List<u8>(), all_rows = Tally {}
  unreadable = source.rows.open(folder).scan(SpanSet.everything(), (key, value) => {
    all_rows.add(key, value)
    row = cells.split(key, value)
    for at, derived in source.derived {
      match derived.shape.role {
        :index => {
          derived.shape.write_index_key(row, edit index_key)
          index_value = shapes.cells_in(row, derived.shape.others)
          expected[at].tallies[derived.run.page_of(index_key)].add(index_key, index_value)
        }
        :summary => collectors[at].add_row(row)
      }
    }
  })

  for at, collector in take collectors {
    expected[at].groups = collector.finish()
    for group in copy expected[at].groups {
      expected[at].tallies[source.derived[at].run.page_of(group.key)].add(group.key, group.value)
    }
  }

  FirstScan { unreadable, checksum: all_rows.checksum, expected }
}

// An index entry for a row in a `lost` range can't be judged. It may be all that's left of the row.
fn can_judge(key: [u8], lost: SpanSet) -> Bool {
  lost.is_empty() or not lost.has(shapes.row_key_of(key))
}

fn tally_page(page: Page, lost: SpanSet) -> Tally {
  var tally = Tally {}
  for at in 0..page.count() {
    if can_judge(page.key(at), lost) { tally.add(page.key(at), page.value(at)) }
  }

  tally
}

// Examines these ranges of the table's indexes with one shared scan.
fn rescan(folder: Path, source: Table, ranges: [Range], edit survey: Survey) {
  proved require fits_table(survey.copies, source.derived)

  // The rows of a page that has gone bad since the first scan are never taken for lost.
  claim before examine(_, _, _, _, _, _) {
    last derive.from_table returned derived and derived.unreadable == (old survey).unreadable
  }

  claim if succeeds {
    fits_table(survey.copies, source.derived) and keeps_examined(survey.copies)
  }

  claim if succeeds {
    survey.unreadable == old survey.unreadable and extends(survey.copies, old survey.copies)
  }

  requests = List.filled_by(source.derived.size, at => {
    own = ranges.filter(range => range.derived == at)
    keys = SpanSet.of(own.map(range => source.derived[at].run.pages[range.page].keys))
    Request { shape: source.derived[at].shape, keys }
  })

  derivation = derive.from_table(folder, source, SpanSet.everything(), requests)
  if derivation.unreadable != survey.unreadable { fail_unsteady(source.name) }
  lost = SpanSet.of(survey.unreadable)
  var readers = List<RunReader>()
  for at, derived in source.derived {
    invariant readers.size == at
      and every done in 0..at { identical(readers[done].run, source.derived[done].run) }

    readers.push(derived.run.open(folder))
  }

  for range in ranges {
    at = range.derived
    page = readers[at].page(range.page) else fail_unsteady(source.derived[at].name)
    edit found = survey.copies[at].by_page[range.page]
    if not found.is_empty() { panic("each range is examined once") }
    found = examine(source, at, range.page, derivation.entries[at], page, lost)
  }

  survey.rescans.push(copy ranges)
}

// Whether the copies have all that they had, and no other bad page.
spec fn extends(copies: [CopySurvey], before: [CopySurvey]) -> Bool {
  copies.size == before.size and every at in 0..copies.size {
    copies[at].unreadable == before[at].unreadable and every position, found in before[at].by_page {
      is_kept(found, position, copies[at].by_page)
    }
  }
}

// Compares a page with the part of the sorted, `expected` entries that's in its range.
fn examine(
  source: Table,
  at: Int,
  position: Int,
  expected: [Entry],
  page: Page,
  lost: SpanSet,
) -> List<Difference> {
  require 0 <= at < source.derived.size and 0 <= position < source.derived[at].run.pages.size
  proved require pages.are_sorted(expected)
  proved require page.matches(source.derived[at].run.pages[position])
  claim last differences.between returned compared and result == compared
  claim fits_range(result, source.derived[at].run.pages[position].keys)

  keys = source.derived[at].run.pages[position].keys
  in_range = pages.entries_within(expected, keys)
  stored = page.entries().filter(entry => can_judge(entry.key, lost))
  differences.between(values_by_key(in_range), values_by_key(stored))
}
