// Replaces the marked entries of one derived copy with those that were derived from its table.
import ./catalog { Derived, Hold, Mark, Table, is_held }
import ./differences { Difference, ValuesByKey, values_by_key }
import ./marks
import ./pages { Entry }
import ./run_writer { Change, Edit, RunWriter }
import ./runs { Run, RunReader }
import ./spans { Span, SpanSet, is_in }
import ./warrants { Warrants }

// Whether each value that the edits set is that of one of these entries.
pub spec fn sets_only(edits: [Edit], entries: [Entry]) -> Bool {
  every one in edits {
    one.value is none or any entry in entries { entry.key == one.key and one.value == entry.value }
  }
}

// Whether an edit mends one of these differences, which a check or a person has ruled on.
spec fn is_warranted(one: Edit, found: [Difference], its_marks: [Mark]) -> Bool {
  any difference in found {
    difference.key == one.key
      and difference.expected == one.value
      and warrants.is_ruled_on(difference, its_marks)
  }
}

// The keys of one derived copy that a repair step is for.
pub data Target {
  derived: Int,     // The copy's position.
  marked: SpanSet,  // The keys whose marks the step removes.
  unheld: SpanSet,  // Those of them that it rebuilds. A held key is marked again when it's settled.
}

// Whether the marked keys that aren't rebuilt are just those where these held rows belong.
pub spec fn Target.spares_just(self, holds: [Hold]) -> Bool {
  every key: List<u8> {
    is_in(key, @unheld.spans) == (is_in(key, @marked.spans) and not is_held(key, holds, @derived))
  }
}

// Gives the target's unheld keys the `expected` entries. `is_sealed` says whether those come from
// rows that match the table's seal.
pub fn one_copy(
  folder: Path,
  edit writer: RunWriter,
  edit source: Table,
  target: Target,
  expected: [Entry],
  is_sealed: Bool,
) {
  require 0 <= target.derived < source.derived.size
  proved require target.spares_just(source.holds)

  // An index is changed only as `index_change` allows.
  claim before RunWriter.apply(_, _, change) {
    (old source).derived[target.derived].shape.role is :summary
      or (last index_change(_, index, _, _, _) returned planned
        and identical(index, (old source).derived[target.derived])
        and identical(planned.change, change))
  }

  // Queries go on avoiding what wasn't rebuilt: other keys, the pages that couldn't be written, and
  // the differences that were left.
  claim if succeeds {
    last RunWriter.apply returned skipped and every key: List<u8> {
      source.is_entry_damaged(target.derived, key)
        or not (is_in(key, skipped)
          or ((old source).is_entry_damaged(target.derived, key)
            and not is_in(key, target.unheld.spans)))
    }
  }

  claim if succeeds {
    every index_change(_, _, _, _, _) returned planned {
      every difference in planned.doubted {
        source.is_entry_damaged(target.derived, difference.key)
      }
    }
  }

  at = target.derived
  planned = match source.derived[at].shape.role {
    :index => index_change(folder, source.derived[at], target, expected, is_sealed)
    :summary => summary_change(target, expected)
  }

  skipped = writer.apply(edit source.derived[at].run, planned.change)
  left = skipped + marks.ranges_of(planned.doubted) + planned.to_check
  marks.clear(edit source, at, target.marked, left)
}

data PlannedChange {
  change: Change,
  doubted: List<Difference> = [],  // The differences that it leaves, since none has a warrant.
  to_check: List<Span> = [],       // The other ranges that need another check.
}

fn summary_change(target: Target, expected: [Entry]) -> PlannedChange {
  edits = run_writer.setting(expected)
  PlannedChange { change: Change { edits, cleared: target.unheld, expendable: target.marked } }
}

fn index_change(
  folder: Path,
  index: Derived,
  target: Target,
  expected: [Entry],
  is_sealed: Bool,
) -> PlannedChange {
  claim never uses files except [Run.open, RunReader.scan]
  claim before Run.open(run, _) { identical(run, index.run) }
  claim if succeeds { sets_only(result.change.edits, expected) }

  // Outside the pages that fail their checks, only differences that were ruled on are touched.
  claim if succeeds {
    last RunReader.scan returned bad and every key: List<u8> {
      is_in(key, bad)
        or not (is_in(key, result.change.cleared.spans)
          or is_in(key, result.change.expendable.spans))
    }
  }

  claim if succeeds {
    last RunReader.scan returned bad
      and last differences.between returned compared
      and every one in result.change.edits {
        is_in(one.key, bad) or is_warranted(one, compared, index.marks)
      }
  }

  // Each difference is either mended or handed back.
  claim if succeeds {
    last differences.between returned compared and every difference in compared {
      result.doubted.has(difference) or any one in result.change.edits {
        one.key == difference.key and one.value == difference.expected
      }
    }
  }

  var stored: ValuesByKey = Map()
  bad_pages = index.run.open(folder).scan(target.unheld, (key, value) => stored[key] = copy value)
  lost = SpanSet.of(bad_pages)

  // A page may have gone bad since the check, inside a range that was marked for another reason.
  left = bad_pages.filter(page => not (is_sealed and target.marked.covers(page)))
  renewed = lost.without(SpanSet.of(left))
  allowed = Warrants.of(index.marks.filter(mark => target.marked.overlaps(mark.keys)))
  readable = values_by_key(expected.filter(entry => not lost.has(entry.key)))
  var edits = run_writer.setting(expected.filter(entry => renewed.has(entry.key)))
  var doubted = List<Difference>()
  found = differences.between(readable, stored)
  prove every difference in found {
    difference.expected is none or any entry in expected {
      entry.key == difference.key and difference.expected == entry.value
    }
  }

  for done, difference in found {
    invariant every earlier in found[..done] {
      doubted.has(earlier)
        or any one in edits { one.key == earlier.key and one.value == earlier.expected }
    }

    invariant sets_only(edits, expected)
    invariant every one in edits {
      is_in(one.key, renewed.spans) or is_warranted(one, found, index.marks)
    }

    if allowed.cover(difference) {
      edits.push(Edit { key: difference.key, value: difference.expected })
    } else {
      doubted.push(difference)
    }
  }

  edits.sort_by(one => one.key[..])
  PlannedChange {
    change: Change { edits, cleared: target.unheld.within(renewed), expendable: renewed },
    doubted,
    to_check: left + vanished_ranges(index.marks, target.marked.without(lost), found),
  }
}

// Returns the ranges of the marks within `compared` whose damage has gone with no repair: a bad
// page that reads again, or a blamed difference that wasn't `found`. The table may have gone wrong
// just as the index did, so the two mustn't vote together at the next check.
fn vanished_ranges(its_marks: [Mark], compared: SpanSet, found: [Difference]) -> List<Span> {
  still_there = Set.of(found.map(warrants.fingerprint_of))
  its_marks.filter_map(mark => {
    has_vanished = mark.is_bad_page or not mark.blamed.all(one => still_there.has(one))
    if has_vanished and compared.covers(mark.keys) { some(mark.keys) } else { none }
  })
}
