// Says what part each derived copy takes in a check's votes.
//
// What a query mustn't rely on is *damaged*, and never votes for the table. As a rule it has no
// vote at all. But the fault may be the table's, so there are two ways for it to vote against the
// table: an index's difference does unless it's *condemned*, and a summary's group does if it's
// an *accuser*.
import ./belief { Retrial, Standing }
import ./catalog { Derived, Table }
import ./spans { SpanSet, is_in }
import ./survey { Survey }
import ./warrants { Warrants }

pub data Voice {
  damaged: SpanSet,      // The keys that are marked or held, or in pages that fail their checks.
  hidden_rows: SpanSet,  // The rows that could have an entry among those keys.

  // These two are for an index.
  condemned: Warrants,  // What an earlier check, or a person, has already found to be at fault.
  may_know_more: Bool,  // Whether it may have known of a wrong row that it can't now name.

  // And these for a summary.
  accusers: SpanSet,       // The damaged groups that may still vote against the table.
  may_accuse_alone: Bool,  // Whether they may even where no index names the row.
}

// Returns the voice of each of the table's copies.
pub fn voices_in(source: Table, found: Survey) -> List<Voice> {
  claim result.size == source.derived.size

  // What a query mustn't rely on, a vote mustn't either.
  claim every at, voice in result {
    every key: List<u8> {
      if source.is_entry_damaged(at, key) { is_in(key, voice.damaged.spans) }
    }
  }

  // Once the summaries can be heard, no blame stands that they may have had no part in.
  claim if belief.lacks_summary_votes(source) and found.unreadable.is_empty() {
    every voice in result { voice.condemned.faults.is_empty() }
  }

  standing = belief.standing(source, found)
  retrial = belief.retrial(source, found)
  List.filled_by(source.derived.size, at => {
    derived = source.derived[at]
    bad_pages = found.unread_keys(source, at)
    damaged = SpanSet.of(source.suspect_keys(at).spans + bad_pages.spans)
    Voice {
      damaged,
      hidden_rows: SpanSet.of(damaged.spans.map(keys => derived.shape.rows_behind(keys))),
      condemned: condemned(source, derived, retrial),
      may_know_more: may_know_more(derived, bad_pages, standing),
      accusers: accusers(derived, standing, retrial).without(bad_pages),
      may_accuse_alone: may_accuse_alone(source, standing),
    }
  })
}

// In a retrial, only a person's word stands.
fn condemned(source: Table, index: Derived, retrial: Retrial?) -> Warrants {
  if retrial is none {
    Warrants.of(index.marks)
  } else {
    Warrants.of_settled(source.settled.keys())
  }
}

fn may_know_more(index: Derived, bad_pages: SpanSet, standing: Standing) -> Bool {
  match standing {
    :confirmed => false
    :in_doubt => not bad_pages.is_empty() or index.marks.any(mark => not mark.is_examined)
    :written_in_doubt => true
  }
}

// A group that no check has blamed may be sound, and the table may not be. So may one that was
// blamed while a page was missed.
fn accusers(summary: Derived, standing: Standing, retrial: Retrial?) -> SpanSet {
  if standing is :confirmed { return SpanSet.of([]) }
  SpanSet.of(summary.marks.filter_map(mark => {
    is_blamed = mark.is_examined and not mark.is_bad_page and retrial is not some(:page_is_back)
    if is_blamed { none } else { some(mark.keys) }
  }))
}

// With no index to name the row, summaries can't tell a wrong one from one that a person has
// settled or corrected, which is what their marked groups may be for. But a write doesn't take the
// vote from a page that was missed, which has yet to be heard.
fn may_accuse_alone(source: Table, standing: Standing) -> Bool {
  source.settled.is_empty()
    and (standing is not :written_in_doubt or belief.has_missed_page(source))
}

// What a vote is about: a row that an index differs on, or rows that only summaries can see.
pub type Ballot = named_row | unnamed_rows

// The groups of a summary that have no vote at all. `held` is those where a held row belongs.
pub fn Voice.silent_groups(self, ballot: Ballot, held: SpanSet) -> SpanSet {
  may_accuse = ballot is :named_row or @may_accuse_alone
  silent = if may_accuse { @damaged.without(@accusers) } else { @damaged }
  SpanSet.of(silent.spans + held.spans)
}
