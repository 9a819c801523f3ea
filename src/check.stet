// Checks tables: compares each with its copies, locates the faults, and keeps the findings.
import ./catalog { Catalog, Table }
import ./failure { Failure, fail_bad_page }
import ./marks
import ./report { Report }
import ./settlements
import ./survey { Survey }
import ./weigh { Judgement }

// The most entries to compare in one scan, unless a person says otherwise.
pub const default_batch = 1_000_000

// Checks the tables at these positions, each once, or all of them if there are no positions.
pub fn tables(folder: Path, edit current: Catalog, chosen: [Int], batch: Size) -> Report {
  claim catalog.has_same_rows(current.tables, old current.tables)

  claim if succeeds {
    every at, source in current.tables {
      not chosen.has(at)
        or any one_table(_, checked, _, _) returned _ { identical(checked, source) }
    }
  }

  // If it finds no problem, none of them has a hold, even an old one, or a bad page.
  claim if succeeds and result.problem_count == 0 {
    every at, source in current.tables {
      if chosen.has(at) { source.holds.is_empty() and source.unreadable.is_empty() }
    }
  }

  var findings = Report([])
  for at, edit source in current.tables {
    if chosen.is_empty() or chosen.has(at) { one_table(folder, edit source, batch, edit findings) }
  }

  findings
}

pub fn one_table(folder: Path, edit source: Table, batch: Size, edit findings: Report) {
  // A check writes no page, and leaves the table with the pages that it had.
  claim never uses files except [files.read]
  claim identical(source.rows, old source.rows)

  // No settlement is relied on until its rows have been looked at again.
  claim before weigh.judge(_, _, _) { settlements.review returned _ }

  // From now on, queries avoid all that it has found.
  claim if succeeds {
    last survey.of_table returned all_found and marks.avoids_all(source, all_found)
  }

  // Each entry that it found missing, extra or altered is listed exactly once, and no other is.
  claim never uses report.difference_text except [Report.add_entry]
  claim if succeeds {
    last survey.of_table returned all_found and every at, one in all_found.copies {
      every key: List<u8> {
        Report.add_entry(at: at, key: key).calls.size
          == if survey.is_found(key, one) { 1 } else { 0 }
      }
    }
  }

  claim if succeeds {
    last survey.of_table returned all_found
      and last weigh.judge returned judged
      and findings.problem_count
        == old findings.problem_count + report.problems_in(all_found, judged)
  }

  claim if succeeds {
    findings.problem_count
      >= old findings.problem_count + source.holds.size + source.unreadable.size
  }

  assessed = assess(folder, edit source, batch, :go_on)
  marks.record(edit source, assessed.found, assessed.judgement)
  findings.add_table(source, assessed.found, assessed.judgement)
}

pub data Assessment { found: Survey, judgement: Judgement }

// What to do on meeting an old hold or a bad page.
pub type OnDamage = go_on | refuse

// Works out what a check would find. It changes the table only by holding settled rows again.
pub fn assess(folder: Path, edit source: Table, batch: Size, on_damage: OnDamage) -> Assessment {
  settlements.review(folder, edit source)
  if on_damage is :refuse { refuse_holds(source) }
  found = survey.of_table(folder, source, batch)
  if on_damage is :refuse { refuse_bad_pages(source, found) }
  judgement = weigh.judge(folder, source, found)
  Assessment { found, judgement }
}

fn refuse_holds(source: Table) {
  if not source.holds.is_empty() {
    fail Failure.damaged("{source.name} has rows that are held until they're settled")
  }
}

fn refuse_bad_pages(source: Table, found: Survey) {
  if not found.unreadable.is_empty() { fail_bad_page(source.name) }
  if found.unread_copy(source) is some(name) { fail_bad_page(name) }
}
