// Prints what each command has to say. Where the exit code follows from that, it's returned.
import csv
import io
import unix { Stderr }
import ./cells
import ./disposal { Verdict }
import ./failure { Failure }
import ./queries { Answer }
import ./repair { Step }
import ./report { Report }
import ./spans { Span }

pub fn print_lines(lines: [Text]) {
  io.with_stdout(print => for line in lines { print("{line}\n") })
}

// Prints what a write did, which ends with its summary.
pub fn print_outcome(summary: Text, has_changed_rows: Bool, details: [Text] = []) {
  print_lines(details + [summary]) catch error { fail_unprinted(error, summary, has_changed_rows) }
}

fn fail_unprinted(error: io.Error, summary: Str, has_changed_rows: Bool) -> never {
  if not has_changed_rows { fail error }
  fail Failure.unreported("{error}, but rows were already changed: {summary}")
}

pub fn print_answer(header: [Text], answer: Answer, is_explained: Bool) {
  for warning in answer.warnings { io.print_error("candor: {warning}") }
  if is_explained {
    for source in answer.sources { io.print_error("read {source}") }
  }

  io.with_stdout(print => {
    print(csv_line(header))
    for line in answer.lines {
      print(csv_line(cells.split([], line.value).map(cells.plain_text)))
    }
  })
}

fn csv_line(row: [Text]) -> Text {
  var line = ""
  csv.add_exact_row(edit line, row, ',', :lf)
  line
}

pub fn print_report(found: Report) -> u8 {
  claim if succeeds {
    io.printed() == found.lines.flat_map(line => "{line}\n".bytes) + "{found.verdict()}\n".bytes
  }

  claim if succeeds { (result == 0) == (found.problem_count == 0) }

  print_lines(found.lines)
  print_lines([found.verdict()])
  if found.problem_count == 0 { 0 } else { 1 }
}

// Prints the report of a check that has stopped a disposal.
pub fn print_refusal(found: Report) {
  _ = Stderr.write("{found.lines.join("\n")}\n{found.verdict()}\n")
}

pub fn restored_text(page_count: Int) -> Text { "{page_count.with_noun("page", "pages")} restored" }

// Prints the report that a restore ends with.
pub fn print_restore_report(found: Report, page_count: Int) -> u8 {
  print_report(found) catch error {
    fail_unprinted(error, restored_text(page_count), page_count > 0)
  }
}

pub fn print_verdicts(verdicts: [Verdict]) -> u8 {
  destroyed = verdicts.count(one => one.fate is :destroyed)
  gone = verdicts.count(one => one.fate is :already_gone)
  spared = verdicts.size - destroyed - gone
  summary = "{destroyed} destroyed, {spared} spared, {gone} already gone"
  print_outcome(summary, destroyed > 0, verdicts.filter_map(verdict_text))
  if spared == 0 { 0 } else { 1 }
}

// A row that a disposal has destroyed gets no line.
fn verdict_text(verdict: Verdict) -> Text? {
  what = match verdict.fate {
    :destroyed => return none
    :already_gone => "already gone"
    :changed => "spared, changed since it was listed"
    :not_due(:fails_condition) => "spared, fails a condition"
    :not_due(:kept_by(name)) => "spared, kept by {name}"
    :recorded_differently(name) => "spared, recorded differently in {name}"
  }

  "{Span.point(verdict.listed.row.key).description()}: {what}"
}

pub fn print_step(number: Int, step: Step) { io.write_stdout("step {number}: {step_text(step)}\n") }

fn step_text(step: Step) -> Text {
  match step {
    :found_bad_pages(name) => "found a bad page of {name}"
    :found_changed_rows(name) => "found that {name} has changed by itself, so a check is needed"
    :found_sound_page(name) => "found that a bad page of {name} reads again, so a check is needed"
    :rebuilt(names, ranges, entries) => {
      what = "{ranges.with_noun("range", "ranges")} of {names.join(", ")}"
      "rebuilt {what}, with {entries.with_noun("entry", "entries")}"
    }
  }
}

pub fn print_work_left(left: [Text]) -> u8 {
  print_lines([if left.is_empty() { "nothing is left" } else { "left: {left.join(", ")}" }])
  if left.is_empty() { 0 } else { 1 }
}
