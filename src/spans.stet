// Ranges of keys, and sets of them.
import ./cells

// The keys from `low` up to, but not including, `high`.
pub data Span { low: List<u8>, high: List<u8> }

// No cell starts with this byte, so it sorts after any cell that could come in its place.
const past_cells: u8 = 0xff

pub fn Span.everything() -> Span { Span { low: [], high: [past_cells] } }

pub fn Span.point(key: [u8]) -> Span {
  claim result.low == key and key.less(result.high)

  Span { low: copy key, high: concat([key, [0]]) }
}

// The keys whose first cell is from `first` to `last`, both included. None leaves that end open.
pub fn Span.of_cells(first: List<u8>?, last: List<u8>?) -> Span {
  Span { low: first else [], high: (last else []) + [past_cells] }
}

pub fn Span.has(self, key: [u8]) -> Bool { not key.less(@low) and key.less(@high) }

pub fn Span.is_empty(self) -> Bool { not @low.less(@high) }

// Returns the span's key, if it was made by `point`.
pub fn Span.only_key(self) -> [u8]? {
  if self == Span.point(@low) { @low[..] } else { none }
}

pub fn Span.intersection(self, other: Span) -> Span {
  Span {
    low: if @low.less(other.low) { other.low } else { @low },
    high: if @high.less(other.high) { @high } else { other.high },
  }
}

// A set of keys. Its spans are in order, aren't empty, and don't touch each other.
pub type SpanSet { pub readonly spans: List<Span> = [] }
  claim are_apart(@spans)

spec fn are_apart(spans: [Span]) -> Bool {
  (every span in spans { span.low.less(span.high) })
    and (every j in 0..spans.size {
      every i in 0..j { spans[i].high.less(spans[j].low) }
    })
}

pub spec fn is_within(key: [u8], span: Span) -> Bool {
  not key.less(span.low) and key.less(span.high)
}

pub spec fn is_in(key: [u8], spans: [Span]) -> Bool {
  any span in spans { is_within(key, span) }
}

// The spans may overlap, and come in any order.
pub fn SpanSet.of(take spans: List<Span>) -> SpanSet {
  claim every key: List<u8> { is_in(key, result.spans) == is_in(key, old spans) }

  spans.sort_by(span => span.low[..])
  var merged = List<Span>()
  for at, span in spans {
    invariant are_apart(merged)

    invariant every key: List<u8> { is_in(key, merged) == is_in(key, spans[..at]) }

    if span.is_empty() { continue }
    if merged.size > 0 and not merged[merged.size - 1].high.less(span.low) {
      edit last = merged[merged.size - 1]
      if last.high.less(span.high) { last.high = span.high }
    } else {
      merged.push(span)
    }
  }

  SpanSet { spans: merged }
}

pub fn SpanSet.everything() -> SpanSet { SpanSet.of([Span.everything()]) }

pub fn SpanSet.is_empty(self) -> Bool { @spans.is_empty() }

// Returns the position of the first span that has `key` or comes after it.
fn SpanSet.seek(self, key: [u8]) -> Int {
  claim 0 <= result <= @spans.size
  claim every at in 0..@spans.size { (at < result) == not key.less(@spans[at].high) }

  @spans.partition_point(span => not key.less(span.high))
}

pub fn SpanSet.has(self, key: [u8]) -> Bool {
  claim result == is_in(key, @spans)

  @spans.get(@seek(key)) is some(span) and span.has(key)
}

pub fn SpanSet.overlaps(self, other: Span) -> Bool {
  claim result or every key: List<u8> { not (other.has(key) and is_in(key, @spans)) }

  not other.is_empty() and @spans.get(@seek(other.low)) is some(span) and span.low.less(other.high)
}

pub fn SpanSet.covers(self, other: Span) -> Bool {
  claim if result {
    every key: List<u8> {
      if is_within(key, other) { is_in(key, @spans) }
    }
  }

  @spans.get(@seek(other.low)) is some(span)
    and not other.low.less(span.low)
    and not span.high.less(other.high)
}

// Returns the keys that aren't in `other`.
pub fn SpanSet.without(self, other: SpanSet) -> SpanSet {
  claim every key: List<u8> {
    is_in(key, result.spans) == (is_in(key, @spans) and not is_in(key, other.spans))
  }

  var kept = List<Span>()
  for span in @spans { kept.append(other.gaps_in(span)) }

  SpanSet.of(kept)
}

// Returns the keys that are also in `other`.
pub fn SpanSet.within(self, other: SpanSet) -> SpanSet {
  claim every key: List<u8> {
    is_in(key, result.spans) == (is_in(key, @spans) and is_in(key, other.spans))
  }

  @without(@without(other))
}

// Returns the parts of a span that aren't in this set. Some of them may be empty.
fn SpanSet.gaps_in(self, span: Span) -> List<Span> {
  claim every key: List<u8> {
    is_in(key, result) == (span.has(key) and not is_in(key, @spans))
  }

  var gaps = List<Span>(), low = span.low, next = @seek(span.low)
  while next < @spans.size and @spans[next].low.less(span.high) {
    invariant 0 <= next <= @spans.size and not low.less(span.low)
    invariant every at in 0..@spans.size { (at < next) == not low.less(@spans[at].high) }
    invariant every key: List<u8> {
      is_in(key, gaps) == (span.has(key) and key.less(low) and not is_in(key, @spans))
    }

    gaps.push(Span { low, high: @spans[next].low })
    low = @spans[next].high
    next += 1
  }

  gaps.push(Span { low, high: span.high })
  gaps
}

// Describes a span whose ends are keys, come just after keys, or are open.
pub fn Span.description(self) -> Text {
  if @only_key() is some(key) { return "key {cells.key_text(key)}" }
  if self == Span.everything() { return "all keys" }
  from = if @low.is_empty() { "" } else { " from {cells.key_text(@low)}" }
  until = if @high == [past_cells] {
    ""
  } else if cells.is_whole(@high) {
    " before {cells.key_text(@high)}"
  } else {
    " to {cells.key_text(@high[..@high.size - 1])}"
  }

  "keys{from}{until}"
}
