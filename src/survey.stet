// Finds where a table and its derived copies disagree, without deciding which is right.
//
// One scan of the table gives a checksum for every range of every copy, where a range is the keys
// of one of the copy's pages. Only the ranges whose checksums differ are then derived in full, by
// as few more scans as fit in memory, and compared entry by entry.
import xxh
import ./catalog { Derived, Table }
import ./cells
import ./derive { Collector, Request }
import ./differences { Difference, values_by_key }
import ./failure { Failure }
import ./pages { Entry, Page }
import ./plan
import ./shapes
import ./spans { Span, SpanSet }

pub data Survey {
  unreadable: List<Span>,           // The ranges of the table's pages that fail their checks.
  copies: List<CopySurvey>,         // For each of the table's derived copies.
  rescans: List<List<Range>> = [],  // The ranges that each scan after the first was for.
}

// The keys of one page of one derived copy, and how many entries it takes to examine or rebuild.
pub data Range { derived: Int, page: Int, size: Size }

pub data CopySurvey {
  // Any group could have rows in an unreadable page of the table, so a summary can't be compared
  // then. An index still can, apart from its entries for those rows.
  is_compared: Bool,
  unreadable: List<Range> = [],
  mismatched: List<List<Difference>> = [],  // For each range whose checksum differs.
}

// A checksum of some entries that doesn't depend on their order, since a table gives its rows in
// another order than an index's.
data Tally { count: Size = 0, hash: u64 = 0 }

fn Tally.add(edit self, key: [u8], value: [u8]) {
  @count += 1
  @hash = @hash +% xxh.xxh64(value, seed: xxh.xxh64(key))
}

// What the first scan says that a derived copy should hold.
data Expected {
  tallies: List<Tally>,      // For each of its pages.
  groups: List<Entry> = [],  // A summary's entries, which have to be worked out in full anyway.
}

// `budget` is the most entries that one scan should derive and compare.
pub fn of_table(folder: Path, source: Table, budget: Size) -> Survey {
  (unreadable, expected) = tally_table(folder, source)
  lost = SpanSet.of(unreadable)
  var survey = Survey { unreadable, copies: [] }, to_rescan = List<Range>()
  for at, derived in source.derived {
    var found = CopySurvey { is_compared: derived.shape.role is :index or lost.is_empty() }
    reader = derived.run.open(folder)
    for position, tally in expected[at].tallies {
      page = reader.page(position) else {
        found.unreadable.push(Range { derived: at, page: position, size: tally.count })
        continue
      }

      if not found.is_compared or tally_page(page, lost) == tally { continue }
      match derived.shape.role {
        :index =>
          to_rescan.push(Range { derived: at, page: position, size: tally.count + page.count() })
        :summary =>
          found.mismatched.push(examine(derived, position, expected[at].groups, page, lost))
      }
    }

    survey.copies.push(found)
  }

  var waiting = to_rescan[..]
  while not waiting.is_empty() {
    count = plan.jobs_in_scan(waiting.map(range => range.size), budget)
    rescan(folder, source, waiting[..count], edit survey)
    waiting = waiting[count..]
  }

  survey
}

// The first scan, which all the derived copies share.
fn tally_table(folder: Path, source: Table) -> (List<Span>, List<Expected>) {
  var expected =
    source.derived.map(one => Expected { tallies: List.filled(one.run.pages.size, Tally {}) })
  var collectors = source.derived.map(one => {
    Collector.new(Request { shape: one.shape, keys: SpanSet.everything() })
  })

  var index_key = List<u8>()
  unreadable = source.rows.open(folder).scan(SpanSet.everything(), (key, value) => {
    row = cells.split(key, value)
    for at, derived in source.derived {
      match derived.shape.role {
        :index => {
          derived.shape.write_index_key(row, edit index_key)
          index_value = shapes.cells_in(row, derived.shape.others)
          expected[at].tallies[derived.run.page_of(index_key)].add(index_key, index_value)
        }
        :summary => collectors[at].add_row(row)
      }
    }
  })

  for at, collector in take collectors {
    expected[at].groups = collector.finish()
    for group in copy expected[at].groups {
      expected[at].tallies[source.derived[at].run.page_of(group.key)].add(group.key, group.value)
    }
  }

  (unreadable, expected)
}

// An index entry for a row in a `lost` range can't be judged. It may be all that's left of the row.
fn can_judge(key: [u8], lost: SpanSet) -> Bool {
  lost.is_empty() or not lost.has(shapes.row_key_of(key))
}

fn tally_page(page: Page, lost: SpanSet) -> Tally {
  var tally = Tally {}
  for at in 0..page.count() {
    if can_judge(page.key(at), lost) { tally.add(page.key(at), page.value(at)) }
  }

  tally
}

// Examines these ranges of the table's indexes with one shared scan.
fn rescan(folder: Path, source: Table, ranges: [Range], edit survey: Survey) {
  requests = List.filled_by(source.derived.size, at => {
    own = ranges.filter(range => range.derived == at)
    keys = SpanSet.of(own.map(range => source.derived[at].run.pages[range.page].keys))
    Request { shape: source.derived[at].shape, keys }
  })

  derivation = derive.from_table(folder, source, SpanSet.everything(), requests)
  if derivation.unreadable != survey.unreadable { fail_unsteady(source.name) }
  lost = SpanSet.of(survey.unreadable)
  for range in ranges {
    index = source.derived[range.derived]
    page = index.run.open(folder).page(range.page) else fail_unsteady(index.name)
    found = examine(index, range.page, derivation.entries[range.derived], page, lost)
    survey.copies[range.derived].mismatched.push(found)
  }

  survey.rescans.push(copy ranges)
}

pub fn fail_unsteady(name: Str) -> never {
  fail Failure.damaged("a page of {name} read differently the second time; run check again")
}

// Compares a page with the part of the sorted, `expected` entries that's in its range.
fn examine(
  derived: Derived,
  position: Int,
  expected: [Entry],
  page: Page,
  lost: SpanSet,
) -> List<Difference> {
  in_range = pages.entries_within(expected, derived.run.pages[position].keys)
  stored = page.entries().filter(entry => can_judge(entry.key, lost))
  differences.between(values_by_key(in_range), values_by_key(stored))
}
