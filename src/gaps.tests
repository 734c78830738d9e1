type Start = u8 where it < 20
type Few = u8 where 1 <= it <= 5

test "answers as if each tick were looked at in turn" (
  drawn: List<(Start, Few)>,
  start: Start,
  size: Few,
) {
  spans = drawn.map(((from, length)) => Span { start: from, end: from + length })
  gaps = Gaps(spans)
  played = List
    .filled_by(25, tick => tick)
    .filter(tick => spans.all(span => tick < span.start or span.end <= tick))
  expect gaps.closed_tick(start) == played.count(tick => tick < start)
  expect gaps.surround(start, start) == spans.any(span => span.start < start < span.end)

  rest = gaps.rest_of(Span { start, end: start + size })
  expect rest.flat_map(span => List.filled_by(span.size(), nth => Int(span.start) + nth))
    == played.filter(tick => start <= tick < start + size)
  expect Gaps(spans.reversed()) == gaps
}
