type Point = u8 where it <= 12

fn span_of(ends: (Point, Point)) -> Span { Span { low: [ends.0], high: [ends.1] } }

fn is_within(point: Int, spans: [(Point, Point)]) -> Bool {
  spans.any(((low, high)) => low <= point < high)
}

test "sets of spans agree with plain lists" (
  some_spans: List<(Point, Point)>,
  holes: List<(Point, Point)>,
  probe: (Point, Point),
) {
  set = SpanSet.of(some_spans.map(span_of))
  rest = set.without(SpanSet.of(holes.map(span_of)))
  var is_any_in = false, are_all_in = true
  for point in 0..=12 {
    is_in = is_within(point, some_spans)
    expect set.has([u8(point)]) == is_in
    expect rest.has([u8(point)]) == (is_in and not is_within(point, holes))
    if is_within(point, [probe]) {
      if is_in { is_any_in = true } else { are_all_in = false }
    }
  }

  expect set.overlaps(span_of(probe)) == is_any_in
  if probe.0 < probe.1 { expect set.covers(span_of(probe)) == are_all_in }
}

test "a point has one key" {
  point = Span.point([5, 5])
  expect point.has([5, 5]) and not point.has([5]) and not point.has([5, 5, 0])
  expect point.only_key() is some(key) and key == [5, 5]
  expect Span.everything().only_key() is none
}

test "a span of cells has every key that starts with one of them" {
  span = Span.of_cells([3], [5])
  expect span.has([3]) and span.has([5, 0x40, 0xf4]) and not span.has([2, 9]) and not span.has([6])
  expect Span.of_cells(none, none) == Span.everything()
}

test "a span is described by its ends" {
  (one, nine) = (cells.encode(:int(1)), cells.encode(:text("nine")))
  expect Span { low: one, high: nine }.description() == `keys from 1 before "nine"`
  expect Span { low: [], high: Span.point(nine).high }.description() == `keys to "nine"`
  expect Span.point(one + nine).description() == `key (1, "nine")`
}
