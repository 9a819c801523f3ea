// Words what a check found, one line for each problem, which ends with what's to be done.
import ./catalog { Column, Derived, Hold, Table }
import ./cells
import ./differences { Difference }
import ./runs { Run }
import ./spans { Span }
import ./survey { CopySurvey, Survey }
import ./votes { Vote }
import ./weigh { Judgement, Ruling }

pub type Report { pub readonly lines: List<Text> = [], pub readonly problem_count: Int = 0 }
  claim every method { (old @lines).is_prefix_of(@lines) }

pub fn Report.new(first_lines: [Text]) -> Report { Report { lines: copy first_lines } }

// Each bad page, each difference and each hold is one problem.
pub spec fn problems_in(found: Survey, judgement: Judgement) -> Int {
  found.unreadable.size + found.copies.sum(problems_in_copy) + judgement.holds.size
}

spec fn problems_in_copy(found: CopySurvey) -> Int {
  found.unreadable.size + found.by_page.sum(range => range.size)
}

pub fn Report.add_table(edit self, source: Table, found: Survey, judgement: Judgement) {
  require found.copies.size == source.derived.size
  claim @problem_count == old @problem_count + problems_in(found, judgement)
  claim every at in 0..found.copies.size {
    every key: List<u8> {
      Report.add_entry(at: at, key: key).calls.size
        == survey.times_found(key, found.copies[at].by_page)
    }
  }

  @lines.push("{source.name}: {source.rows.count().with_noun("row", "rows")}")
  @add_scans(source, found)
  for keys in found.unreadable {
    @add_problem("{bad_page_text(source.name, source.rows, keys)} -> restore it from a backup")
  }

  for at, one in found.copies {
    invariant every other in 0..found.copies.size {
      every key: List<u8> {
        Report.add_entry(at: other, key: key).calls.size
          == if other < at { survey.times_found(key, found.copies[other].by_page) } else { 0 }
      }
    }

    @add_copy(source, at, one, judgement)
  }

  for hold in judgement.holds { @add_problem(hold_text(source, hold)) }
}

fn Report.add_copy(edit self, source: Table, at: Int, found: CopySurvey, judgement: Judgement) {
  claim @problem_count == old @problem_count + problems_in_copy(found)
  claim every other: Int {
    every key: List<u8> {
      Report.add_entry(at: other, key: key).calls.size
        == if other == at { survey.times_found(key, found.by_page) } else { 0 }
    }
  }

  derived = source.derived[at]
  for range in found.unreadable {
    keys = derived.run.pages[range.page].keys
    @add_problem("{bad_page_text(derived.name, derived.run, keys)} -> repair {derived.name}")
  }

  for position, range in found.by_page {
    for done, difference in range {
      invariant every other: Int {
        every key: List<u8> {
          Report.add_entry(at: other, key: key).calls.size
            == if other == at {
              survey.times_found(key, found.by_page[..position])
                + range[..done].count(one => one.key == key)
            } else {
              0
            }
        }
      }

      @add_entry(source, at, difference.key, difference, judgement)
    }
  }

  if not found.is_compared {
    @lines.push("  not compared: {derived.name}, since its totals need every page of the table")
  }
}

// Lists the entry under this key of the derived copy at this position.
fn Report.add_entry(
  edit self,
  source: Table,
  at: Int,
  key: [u8],
  difference: Difference,
  judgement: Judgement,
) {
  proved require key == difference.key
  claim @lines.size == old @lines.size + 1

  derived = source.derived[at]
  ruling = ruling_text(derived.name, judgement.ruling(source, at, difference))
  @add_problem("{difference_text(source, derived, difference)} -> {ruling}")
}

pub fn hold_text(source: Table, hold: Hold) -> Text {
  cause = match hold.vote {
    none => "it no longer reads as it was settled"
    some(vote) if vote.fault() is :undecided =>
      "the vote is tied {vote.against} to {vote.for_table}"
    some(vote) => "the table is outvoted {vote.against} to {vote.for_table}"
  }

  "held in {source.name}: {hold.rows.description()} -> {cause}"
}

fn ruling_text(name: Str, ruling: Ruling) -> Text {
  match ruling {
    :held => "held"
    :repair(none) => "repair {name}"
    :repair(some(vote)) => "repair {name} ({score_text(vote)})"
  }
}

fn score_text(vote: Vote) -> Text {
  score = "{vote.for_table} to {vote.against}"
  if vote.for_table > vote.against {
    "outvoted {score}"
  } else {
    "tied {score}, and nothing is erased"
  }
}

pub fn Report.verdict(self) -> Text {
  if @problem_count == 0 { "no problems" } else { @problem_count.with_noun("problem", "problems") }
}

fn Report.add_problem(edit self, text: Str) {
  @lines.push("  {text}")
  @problem_count += 1
}

fn Report.add_scans(edit self, source: Table, found: Survey) {
  if source.derived.is_empty() { return }
  ranges = source.derived.sum(derived => derived.run.pages.size).with_noun("range", "ranges")
  names = source.derived.map(derived => derived.name).join(", ")
  mismatched = found.copies.sum(one => one.mismatched_count())
  @lines.push("  scan 1: checksums for {ranges} of {names}; {mismatched} mismatched")
  for at, rescanned in found.rescans {
    var owners = rescanned.map(range => source.derived[range.derived].name)
    owners.dedup()
    count = rescanned.size.with_noun("range", "ranges")
    @lines.push("  scan {at + 2}: entries for {count} of {owners.join(", ")}")
  }
}

fn bad_page_text(name: Str, run: Run, keys: Span) -> Text {
  position = run.page_of(keys.low)
  held = run.pages[position].count.with_noun("entry", "entries")
  "bad page {position + 1} of {name}: {held}, {keys.description()}"
}

fn difference_text(source: Table, derived: Derived, difference: Difference) -> Text {
  columns = source.columns_of(derived.shape)
  key = named_cells(columns, difference.key)
  value_columns = columns[derived.shape.key_size()..]
  expected = named_cells(value_columns, difference.expected else [])
  stored = named_cells(value_columns, difference.stored else [])
  match difference.kind() {
    :missing => "missing from {derived.name}: {"{key} {expected}".trim_end()}"
    :extra => "extra in {derived.name}: {"{key} {stored}".trim_end()}"
    :altered => "altered in {derived.name}: {key} has {stored}, but the table gives {expected}"
  }
}

fn named_cells(columns: [Column], bytes: [u8]) -> Text {
  var words = List<Text>()
  for at, cell in cells.split(bytes, []) {
    words.push("{columns[at].name}={cells.quoted_text(cell)}")
  }

  words.join(" ")
}
