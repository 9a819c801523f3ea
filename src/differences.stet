// Compares what a range of a derived copy should hold with what it does hold, entry by entry.
import ./pages { Entry }

// The values under one key. They aren't the same, and none means that there's no entry.
pub data Difference { key: List<u8>, expected: List<u8>?, stored: List<u8>? }

pub type DifferenceKind = missing | extra | altered

pub fn Difference.kind(self) -> DifferenceKind {
  if @stored is none { :missing } else if @expected is none { :extra } else { :altered }
}

pub type ValuesByKey = Map<List<u8>, List<u8>>

pub fn values_by_key(entries: [Entry]) -> ValuesByKey {
  claim every key, value in result {
    any entry in entries { entry.key == key and entry.value == value }
  }

  claim every entry in entries { result.has(entry.key) }

  Map.of(entries, entry => (entry.key, entry.value))
}

// Returns the differences, in order of their keys.
pub fn between(expected: ValuesByKey, stored: ValuesByKey) -> List<Difference> {
  // Each key that's missing, extra or altered is listed exactly once, and no other key is listed.
  claim every key: List<u8> {
    result.count(one => one.key == key) == if expected.get(key) == stored.get(key) { 0 } else { 1 }
  }

  claim every one in result {
    one.expected == expected.get(one.key) and one.stored == stored.get(one.key)
  }

  var keys = Set.of(expected.keys())
  keys.extend(stored.keys())
  var found = List<Difference>()
  for key in keys {
    invariant every other: List<u8> {
      found.count(one => one.key == other)
        == if _rest.has(other) or expected.get(other) == stored.get(other) { 0 } else { 1 }
    }

    if expected.get(key) != stored.get(key) {
      found.push(Difference { key, expected: expected.get(key), stored: stored.get(key) })
    }
  }

  found.sort_by(one => one.key[..])
  found
}

test "each kind of difference is found" {
  expected: ValuesByKey = Map.of_pairs([([1], [1]), ([3], [3]), ([4], [4])])
  stored: ValuesByKey = Map.of_pairs([([4], [4]), ([3], [0]), ([2], [2])])
  expect between(expected, stored).map(one => (one.key[0], one.kind()))
    == [(1, :missing), (2, :extra), (3, :altered)]
}
