// Says which of an index's differences from its table have been ruled on. A mark's range can't say
// so, since it may take in sound entries, and since the table may go wrong after it's made.
import xxh
import ./catalog { Mark }
import ./differences { Difference }
import ./pages
import ./shapes
import ./spans { Span, SpanSet, is_in, is_within }

// Stands for one difference in a mark, where the entries themselves would take too much room.
pub data Fingerprint { key: u64, values: u64 }

pub fn fingerprint_of(difference: Difference) -> Fingerprint {
  stored = xxh.xxh64(difference.stored else [], seed: u64(Int(difference.kind())))
  Fingerprint {
    key: pages.checksum(difference.key),
    values: xxh.xxh64(difference.expected else [], seed: stored),
  }
}

// What some marks of one index allow a repair to change.
pub type Warrants {
  pub readonly faults: Set<Fingerprint>,
  pub readonly settled_keys: SpanSet,
  pub readonly settled_rows: SpanSet,
}

// Whether a check blamed the index for just this difference, or a person has settled its row.
pub spec fn is_ruled_on(difference: Difference, marks: [Mark]) -> Bool {
  any mark in marks {
    mark.blamed.has(fingerprint_of(difference))
      or (mark.is_settled and is_within(difference.key, mark.keys))
      or is_in(shapes.row_key_of(difference.key), mark.settled_rows)
  }
}

pub fn Warrants.of(marks: [Mark]) -> Warrants {
  claim every fault: Fingerprint {
    result.faults.has(fault) == any mark in marks { mark.blamed.has(fault) }
  }

  claim every key: List<u8> {
    is_in(key, result.settled_rows.spans) == any mark in marks { is_in(key, mark.settled_rows) }
  }

  claim every key: List<u8> {
    is_in(key, result.settled_keys.spans)
      == any mark in marks { mark.is_settled and is_within(key, mark.keys) }
  }

  Warrants {
    faults: Set.of(marks.flat_map(mark => mark.blamed)),
    settled_keys: SpanSet.of(marks.filter(mark => mark.is_settled).map(mark => mark.keys)),
    settled_rows: SpanSet.of(marks.flat_map(mark => mark.settled_rows)),
  }
}

// What a person's word on these rows allows, with no check's.
pub fn Warrants.of_settled(rows: [Span]) -> Warrants {
  Warrants { faults: Set(), settled_keys: SpanSet.of([]), settled_rows: SpanSet.of(rows) }
}

pub fn Warrants.cover(self, difference: Difference) -> Bool {
  @faults.has(fingerprint_of(difference))
    or @settled_keys.has(difference.key)
    or @settled_rows.has(shapes.row_key_of(difference.key))
}
