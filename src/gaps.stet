// The passages of one part that the players say the other lacks.
import ./timeline { Span, Tick }

// The spans are in playing order. `removed` has the ticks in each and in all of those before it.
pub type Gaps { pub readonly spans: List<Span>, removed: List<Tick> }

// Spans that only touch stay apart, so that each keeps the landmarks at its start.
pub fn Gaps.new(spans: [Span]) -> Gaps {
  var joined = List<Span>()
  for next in spans.sorted_by(span => span.start) {
    if edit joined.last() is some(last) and next.start < last.end {
      last.end = max(last.end, next.end)
    } else {
      joined.push(next)
    }
  }

  var removed = List<Tick>()
  for span in joined { removed.push((removed.last() else 0) + span.size()) }
  Gaps { spans: joined, removed }
}

// Returns the gaps that have some of the span. For an empty one, that's a gap with ticks either
// side.
pub fn Gaps.across(self, span: Span) -> [Span] {
  later = @spans[@spans.partition_point(gap => gap.end <= span.start)..]
  later[..later.partition_point(gap => gap.start < span.end)]
}

// Whether the moments from `start` to `end` are all in one gap, and neither is at its edge.
pub fn Gaps.surround(self, start: Tick, end: Tick) -> Bool {
  @across(Span { start, end }).any(gap => gap.start < start and end < gap.end)
}

// Returns what the gaps leave of the span.
pub fn Gaps.rest_of(self, span: Span) -> List<Span> {
  var rest = List<Span>(), start = span.start
  for gap in @across(span) {
    if start < gap.start { rest.push(Span { start, end: gap.start }) }
    start = gap.end
  }

  if start < span.end { rest.push(Span { start, end: span.end }) }
  rest
}

// Returns when a moment comes, if the gaps aren't played.
pub fn Gaps.closed_tick(self, tick: Tick) -> Tick {
  begun = @spans.partition_point(gap => gap.start < tick)
  if begun == 0 { tick } else { max(tick, @spans[begun - 1].end) - @removed[begun - 1] }
}

pub fn Gaps.closed(self, span: Span) -> Span {
  Span { start: @closed_tick(span.start), end: @closed_tick(span.end) }
}
