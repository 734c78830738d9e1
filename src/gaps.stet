// The passages of one part that the players say the other lacks.
import ./concordance { Step }
import ./timeline { Span, Tick }

// The spans are in playing order. `removed` has the ticks in each and in all of those before it.
pub type Gaps { pub readonly spans: List<Span>, removed: List<Tick> }

// Spans that only touch stay apart, so that each keeps the landmarks at its start.
pub fn Gaps.new(spans: [Span]) -> Gaps {
  claim every span in spans { result.cover(span) }

  var joined = List<Span>()
  sorted = spans.sorted_by(span => span.start)
  for index, next in sorted {
    invariant if joined.last() is some(last) { index > 0 and last.start <= sorted[index - 1].start }
    invariant every done in sorted[..index] {
      any gap in joined { gap.contains(done) }
    }

    if edit joined.last() is some(last) and next.start < last.end {
      last.end = max(last.end, next.end)
    } else {
      joined.push(next)
    }
  }

  var removed = List<Tick>()
  for span in joined { removed.push((removed.last() else 0) + span.size()) }
  Gaps { spans: joined, removed }
}

pub spec fn Gaps.cover(self, span: Span) -> Bool {
  any gap in @spans { gap.contains(span) }
}

// Returns the gaps that have some of the span. For an empty one, that's a gap with ticks either
// side.
pub fn Gaps.across(self, span: Span) -> [Span] {
  later = @spans[@spans.partition_point(gap => gap.end <= span.start)..]
  later[..later.partition_point(gap => gap.start < span.end)]
}

// Whether the moments from `start` to `end` are all in one gap, and neither is at its edge.
pub fn Gaps.surround(self, start: Tick, end: Tick) -> Bool {
  @across(Span { start, end }).any(gap => gap.start < start and end < gap.end)
}

// Returns what the gaps leave of the span.
pub fn Gaps.rest_of(self, span: Span) -> List<Span> {
  claim every piece in result { piece.start < piece.end }

  var rest = List<Span>(), start = span.start
  for gap in @across(span) {
    if start < gap.start { rest.push(Span { start, end: gap.start }) }
    start = gap.end
  }

  if start < span.end { rest.push(Span { start, end: span.end }) }
  rest
}

// Returns when a moment comes, if the gaps aren't played.
pub fn Gaps.closed_tick(self, tick: Tick) -> Tick {
  begun = @spans.partition_point(gap => gap.start < tick)
  if begun == 0 { tick } else { max(tick, @spans[begun - 1].end) - @removed[begun - 1] }
}

pub fn Gaps.closed(self, span: Span) -> Span {
  Span { start: @closed_tick(span.start), end: @closed_tick(span.end) }
}

// How far a walk through one part has come, and the gaps that are still ahead.
type Walk { reached: Tick, ahead: [Span] }

// Returns the ticks that can be played before the next gap, up to `wanted`.
fn Walk.room(self, wanted: Tick) -> Tick {
  if @ahead.first() is some(gap) { min(wanted, gap.start - @reached) } else { wanted }
}

// Passes any gaps that begin just here, and returns their ticks.
fn Walk.skip(edit self) -> Tick {
  start = @reached
  while @ahead.first() is some(gap) and gap.start == @reached {
    @reached = gap.end
    @ahead = @ahead[1..]
  }

  @reached - start
}

// Plays so many ticks, and returns how many that is with the gaps among them.
fn Walk.play(edit self, ticks: Tick) -> Tick {
  start = @reached
  @reached += ticks
  while @ahead.first() is some(gap) and gap.start < @reached {
    @reached += gap.size()
    @ahead = @ahead[1..]
  }

  @reached - start
}

// Puts each part's gaps back among the steps that align the rest. An unsure step takes in those
// inside it, and the others are missing. Where both parts have music of their own, the first's gaps
// go as early as they can, and the second's as late.
pub fn put_back(rest: [Step], first: Gaps, second: Gaps) -> List<Step> {
  proved require every step in rest { step.is_even() }
  claim every step in result { step.is_even() }

  var ours = Walk { reached: 0, ahead: first.spans }
  var theirs = Walk { reached: 0, ahead: second.spans }
  var steps = List<Step>()
  for step in rest {
    var left = step
    while left.first > 0 or left.second > 0 {
      steps.push(Step { kind: :missing, first: ours.skip(), second: 0 })
      if left.second > 0 {
        steps.push(Step { kind: :missing, first: 0, second: theirs.skip() })
      }

      if left.kind is :unsure {
        steps.push(Step { ..left, first: ours.play(left.first), second: theirs.play(left.second) })
        break
      }

      next = before_a_gap(left, ours, theirs)
      steps.push(next)
      ours.reached += next.first
      theirs.reached += next.second
      left = Step { ..left, first: left.first - next.first, second: left.second - next.second }
    }
  }

  steps.push(Step { kind: :missing, first: ours.skip(), second: 0 })
  steps.push(Step { kind: :missing, first: 0, second: theirs.skip() })
  steps
}

// Returns as much of the step as comes before either part's next gap.
fn before_a_gap(step: Step, ours: Walk, theirs: Walk) -> Step {
  (first, second) = (ours.room(step.first), theirs.room(step.second))
  if step.kind is not :paired { return Step { ..step, first, second } }
  Step { ..step, first: min(first, second), second: min(first, second) }
}
