// Words what a check found, one line for each problem, which ends with what's to be done.
import ./catalog { Column, Derived, Hold, Table }
import ./cells
import ./differences { Difference }
import ./repair { Step }
import ./runs { Run }
import ./spans { Span }
import ./survey { Survey }
import ./votes { Vote }
import ./weigh { Judgement, Ruling }

pub data Report { lines: List<Text> = [], problem_count: Int = 0 }

pub fn Report.add_table(edit self, source: Table, found: Survey, judgement: Judgement) {
  @lines.push("{source.name}: {source.rows.count().with_noun("row", "rows")}")
  @add_scans(source, found)
  for keys in found.unreadable {
    @add_problem("{bad_page_text(source.name, source.rows, keys)} -> restore it from a backup")
  }

  for at, derived in source.derived {
    for range in found.copies[at].unreadable {
      keys = derived.run.pages[range.page].keys
      @add_problem("{bad_page_text(derived.name, derived.run, keys)} -> repair {derived.name}")
    }

    for range in found.copies[at].by_page {
      for difference in range {
        ruling = ruling_text(derived.name, judgement.ruling(source, at, difference.key))
        @add_problem("{difference_text(source, derived, difference)} -> {ruling}")
      }
    }

    if not found.copies[at].is_compared {
      @lines.push("  not compared: {derived.name}, since its totals need every page of the table")
    }
  }

  for hold in judgement.holds { @add_problem(hold_text(source, hold)) }
}

pub fn hold_text(source: Table, hold: Hold) -> Text {
  outcome = if hold.vote.fault() is :undecided {
    "the vote is tied"
  } else {
    "the table is outvoted"
  }

  score = "{hold.vote.against} to {hold.vote.for_table}"
  "held in {source.name}: {hold.rows.description()} -> {outcome} {score}"
}

fn ruling_text(name: Str, ruling: Ruling) -> Text {
  match ruling {
    :held => "held"
    :repair(none) => "repair {name}"
    :repair(some(vote)) => "repair {name} ({score_text(vote)})"
  }
}

fn score_text(vote: Vote) -> Text {
  score = "{vote.for_table} to {vote.against}"
  if vote.for_table > vote.against {
    "outvoted {score}"
  } else {
    "tied {score}, and nothing is erased"
  }
}

pub fn Report.verdict(self) -> Text {
  if @problem_count == 0 { "no problems" } else { @problem_count.with_noun("problem", "problems") }
}

fn Report.add_problem(edit self, text: Str) {
  @lines.push("  {text}")
  @problem_count += 1
}

fn Report.add_scans(edit self, source: Table, found: Survey) {
  if source.derived.is_empty() { return }
  ranges = source.derived.sum(derived => derived.run.pages.size).with_noun("range", "ranges")
  names = source.derived.map(derived => derived.name).join(", ")
  mismatched = found.copies.sum(one => one.mismatched_count())
  @lines.push("  scan 1: checksums for {ranges} of {names}; {mismatched} mismatched")
  for at, rescanned in found.rescans {
    var owners = rescanned.map(range => source.derived[range.derived].name)
    owners.dedup()
    count = rescanned.size.with_noun("range", "ranges")
    @lines.push("  scan {at + 2}: entries for {count} of {owners.join(", ")}")
  }
}

fn bad_page_text(name: Str, run: Run, keys: Span) -> Text {
  position = run.page_of(keys.low)
  held = run.pages[position].count.with_noun("entry", "entries")
  "bad page {position + 1} of {name}: {held}, {keys.description()}"
}

fn difference_text(source: Table, derived: Derived, difference: Difference) -> Text {
  columns = source.columns_of(derived.shape)
  key = named_cells(columns, difference.key)
  value_columns = columns[derived.shape.key_size()..]
  expected = named_cells(value_columns, difference.expected else [])
  stored = named_cells(value_columns, difference.stored else [])
  match difference.kind() {
    :missing => "missing from {derived.name}: {"{key} {expected}".trim_end()}"
    :extra => "extra in {derived.name}: {"{key} {stored}".trim_end()}"
    :altered => "altered in {derived.name}: {key} has {stored}, but the table gives {expected}"
  }
}

fn named_cells(columns: [Column], bytes: [u8]) -> Text {
  var words = List<Text>()
  for at, cell in cells.split(bytes, []) {
    words.push("{columns[at].name}={cells.quoted_text(cell)}")
  }

  words.join(" ")
}

pub fn step_text(step: Step) -> Text {
  match step {
    :found_bad_pages(name) => "found a bad page of {name}"
    :rebuilt(names, ranges, entries) => {
      what = "{ranges.with_noun("range", "ranges")} of {names.join(", ")}"
      "rebuilt {what}, with {entries.with_noun("entry", "entries")}"
    }
  }
}
