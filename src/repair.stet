// Rebuilds the marked ranges of derived copies from their table, a step at a time.
//
// A step is one transaction, which replaces some ranges and removes their marks. So the marks that
// are left are all the state that there is, and a repair that was stopped just starts again. Each
// step reads the table afresh, so rows may be written in between. The table may also go wrong in
// between, so a difference in an index that nobody has ruled on is left for the next check, and so
// are bad pages and summaries' groups once the table's seal is broken. Everything waits for one if
// a page that the check couldn't read turns out to be sound, since it had no part in the votes.
import ./belief
import ./catalog { Derived, Mark, Table }
import ./database
import ./derive { Derivation, Request }
import ./marks
import ./plan
import ./rebuild { Target }
import ./run_writer { RunWriter }
import ./settlements
import ./spans { SpanSet, is_in, is_within }

pub type Readiness = ready | needs_check | needs_table

// `unreadable` is the table's keys that are known to be in bad pages.
pub fn readiness(source: Table, derived: Derived, mark: Mark, unreadable: SpanSet) -> Readiness {
  if belief.lacks_summary_votes(source)
      or unreadable.overlaps(derived.shape.rows_behind(mark.keys)) {
    :needs_table
  } else if mark.is_examined and (source.seal is not none or not needs_seal(derived, mark)) {
    :ready
  } else {
    :needs_check
  }
}

// Whether the range is rebuilt from whatever the rows say, and not difference by difference.
fn needs_seal(derived: Derived, mark: Mark) -> Bool {
  mark.is_bad_page or derived.shape.role is :summary
}

// A mark of the derived copy at one position.
data Job { derived: Int, mark: Mark }

pub type Step =
  | rebuilt(names: List<Text>, ranges: Int, entries: Int)
  | found_bad_pages(table_name: Text)
  | found_changed_rows(table_name: Text)
  | found_sound_page(name: Text)

// Takes a step in the first table that has one to take, as one transaction.
pub fn next_step(folder: Path, batch: Size) -> Step? {
  database.change(folder, (edit current, edit writer) => {
    claim catalog.has_same_rows(current.tables, old current.tables)
    claim before step(_, _, stepped, _) {
      last settlements.review(_, reviewed) returned _ and identical(reviewed.rows, stepped.rows)
    }

    for edit source in current.tables {
      settlements.review(folder, edit source)
      if step(folder, edit writer, edit source, batch) is some(taken) { return taken }
    }

    none
  })
}

// Returns none if nothing is ready to be rebuilt. `budget` is about how many entries to rebuild.
pub fn step(folder: Path, edit writer: RunWriter, edit source: Table, budget: Size) -> Step? {
  // The table's pages stay as they are, and what's written is a derived copy.
  claim identical(source.rows, old source.rows) and identical(source.holds, old source.holds)
  claim never uses files except [
    recovered_copy,
    derive.from_table,
    rebuild.index_change,
    RunWriter.apply,
  ]
  claim never uses RunWriter.apply except [rebuild.one_copy]
  claim before RunWriter.apply(_, run, _) {
    any one in (old source).derived { one.run.file_name == run.file_name }
  }

  // What's written is just what was derived, by a scan in which every page passed its checks.
  claim before RunWriter.apply(_, _, change) {
    last derive.from_table returned derived
      and derived.unreadable.is_empty()
      and any entries in derived.entries { rebuild.sets_only(change.edits, entries) }
  }

  // No range is replaced outright, unless the rows of that scan match the table's seal.
  claim before RunWriter.apply(_, _, change) {
    last derive.from_table returned derived and every key: List<u8> {
      (old source).seal?.rows == derived.checksum or not is_in(key, change.cleared.spans)
    }
  }

  // Nothing is written on the strength of votes that the summaries were kept out of.
  claim if belief.lacks_summary_votes(old source) { RunWriter.apply never called }

  // Nor of votes that lacked a page which can be read now.
  claim before RunWriter.apply(_, _, _) { last recovered_copy returned none }

  jobs = next_jobs(source, budget)
  if jobs.is_empty() { return none }
  if stop_for_missed_page(folder, edit source) is some(stopped) { return stopped }
  targets = targets_of(source, jobs)
  derivation = derive_targets(folder, source, jobs, targets)
  if stop_for_rows(edit source, jobs, targets, derivation) is some(stopped) { return stopped }
  names = rebuild_targets(folder, edit writer, edit source, targets, derivation)
  :rebuilt(names, jobs.size, derivation.entries.sum(entries => entries.size))
}

// Returns the marks that the next scan of the table is for, whichever copies they're in.
fn next_jobs(source: Table, budget: Size) -> List<Job> {
  claim if belief.lacks_summary_votes(source) { result.is_empty() }

  unreadable = SpanSet.of(source.unreadable)
  var jobs = List<Job>()
  for at, derived in source.derived {
    for mark in derived.marks {
      if readiness(source, derived, mark, unreadable) is :ready {
        jobs.push(Job { derived: at, mark })
      }
    }
  }

  jobs.truncate(plan.jobs_in_scan(jobs.map(job => job.mark.size), budget))
  jobs
}

// If a page that the check missed reads again, every mark has to wait for new votes.
fn stop_for_missed_page(folder: Path, edit source: Table) -> Step? {
  name = try recovered_copy(folder, source)
  marks.suspend_all(edit source)
  :found_sound_page(name)
}

// Returns the name of a copy with a page that may know of a wrong row, and that reads again.
fn recovered_copy(folder: Path, source: Table) -> Text? {
  claim never uses files except [files.read]

  for derived in source.derived {
    missed = belief.missed_keys(derived)
    if missed.is_empty() { continue }
    still_bad = derived.run.open(folder).scan(missed, (_, _) => {})
    if not missed.without(SpanSet.of(still_bad)).is_empty() { return derived.name }
  }

  none
}

// Returns a target for each of the table's copies. It's empty if the copy has no job.
fn targets_of(source: Table, jobs: [Job]) -> List<Target> {
  List.filled_by(source.derived.size, at => {
    marked = marked_keys(jobs, at)
    unheld = marked.without(catalog.held_keys(source.holds, at))
    Target { derived: at, marked, unheld }
  })
}

fn marked_keys(jobs: [Job], derived: Int) -> SpanSet {
  claim every key: List<u8> {
    is_in(key, result.spans)
      == any job in jobs { job.derived == derived and is_within(key, job.mark.keys) }
  }

  SpanSet.of(jobs.filter(job => job.derived == derived).map(job => job.mark.keys))
}

// Works out the entries of all the targets with one scan of the table.
fn derive_targets(folder: Path, source: Table, jobs: [Job], targets: [Target]) -> Derivation {
  rows = SpanSet.of(jobs.map(job => source.derived[job.derived].shape.rows_behind(job.mark.keys)))
  requests = targets.map(target => Request {
    shape: source.derived[target.derived].shape,
    keys: target.unheld,
  })

  derive.from_table(folder, source, rows, requests, wants_checksum: true)
}

// If the rows that were read can't be rebuilt from, puts the reason on record. The next step then
// leaves out the marks that need those pages, or that need the seal.
fn stop_for_rows(
  edit source: Table,
  jobs: [Job],
  targets: [Target],
  derivation: Derivation,
) -> Step? {
  if not derivation.unreadable.is_empty() {
    source.unreadable.append(derivation.unreadable)
    return :found_bad_pages(source.name)
  }

  // A range that's all held takes nothing from the rows.
  is_seal_needed = jobs.any(job => {
    needs_seal(source.derived[job.derived], job.mark)
      and targets[job.derived].unheld.overlaps(job.mark.keys)
  })

  if is_seal_needed and not belief.matches_seal(source, derivation.checksum) {
    source.seal = none
    return :found_changed_rows(source.name)
  }

  none
}

// Returns the names of the copies that were rebuilt.
fn rebuild_targets(
  folder: Path,
  edit writer: RunWriter,
  edit source: Table,
  targets: [Target],
  derivation: Derivation,
) -> List<Text> {
  proved require every target in targets { target.spares_just(source.holds) }

  is_sealed = belief.matches_seal(source, derivation.checksum)
  var names = List<Text>()
  for at, target in targets {
    if target.marked.is_empty() { continue }
    rebuild.one_copy(folder, edit writer, edit source, target, derivation.entries[at], is_sealed)
    names.push(source.derived[at].name)
  }

  names
}
