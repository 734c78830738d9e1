// Aligns two parts. Matching signposts divide them into stretches, and each stretch is divided
// again until it has no more to go by. Then its two lengths say whether it has a cut.
import ./anchors { Agreement, Anchor, Signpost, Stretch }
import ./concordance { Concordance, Kind, Step }
import ./cuts
import ./edges { Edges }
import ./signposts { Clue, Side }
import ./timeline { Span, Tick, Timeline }

// Both parts have to be measured in the same ticks.
pub fn align(first: Timeline, second: Timeline) -> Concordance {
  // Every tick of both parts is accounted for.
  claim result.ends() == (first.span().end, second.span().end)

  reading = best_edges(first, second)
  inner = reading.inner
  var steps = List<Step>()
  divide(Side(first, inner.first), Side(second, inner.second), inner, inner.start(), edit steps)

  var concordance = Concordance()
  for step in reading.around(steps) { concordance.add(step) }
  if concordance.ends() != (first.span().end, second.span().end) {
    panic("the alignment doesn't cover both parts")
  }

  concordance
}

// Chooses the reading of the outer bars that suits the landmarks, with the fewest cuts.
fn best_edges(first: Timeline, second: Timeline) -> Edges {
  claim result.are_unpaired()

  readings = edges.readings(first, second)
  readings.min_by(reading => {
    inner = reading.inner
    agreement = agree(Side(first, inner.first), Side(second, inner.second), inner, :landmark)
    is_in_step = reading.is_in_step(readings[0], inner.split_at(agreement.anchors))
    (not is_in_step, -agreement.score.matches, agreement.score.cuts)
  }) else panic("there's always the plain reading")
}

// `matched` is the last place, up to the stretch's start, where signposts or the opening matched.
fn divide(first: Side, second: Side, stretch: Stretch, matched: Anchor, edit steps: List<Step>) {
  proved require every step in steps { step.is_even() }
  claim every step in steps { step.is_even() }

  match examine(first, second, stretch, matched) {
    :whole(kind) => steps.push(stretch.as_step(kind))
    :at_signposts(pieces) => for index, piece in pieces {
      divide(first, second, piece, if index == 0 { matched } else { piece.start() }, edit steps)
    }
    :at_cuts(pieces) => for piece in pieces { divide(first, second, piece, matched, edit steps) }
  }
}

type Finding = whole(Kind) | at_signposts(List<Stretch>) | at_cuts(List<Stretch>)

fn examine(first: Side, second: Side, stretch: Stretch, matched: Anchor) -> Finding {
  claim if result is :whole(kind) { stretch.as_step(kind).is_even() }

  if stretch.is_one_sided() { return :whole(:missing) }

  // Equal lengths aren't enough, since signposts may show that cuts cancel each other out.
  var has_cut = false
  for clue in [Clue.landmark, Clue.meter_change] {
    agreement = agree(first, second, stretch, clue)
    pieces = stretch.split_at(agreement.anchors)
    if pieces.size > 1 { return :at_signposts(pieces) }
    if agreement.score.cuts > 0 { has_cut = true }
  }

  if stretch.difference() == 0 {
    return :whole(if has_cut { :unsure } else { :paired })
  }

  if split_at_repeats(first, second, stretch, matched) is some(pieces) {
    return :at_signposts(pieces)
  }

  by_cuts = stretch.split_at(locate_cuts(first, second, stretch))
  if by_cuts.size > 1 { :at_cuts(by_cuts) } else { :whole(:unsure) }
}

// Repeats have no names, and either edition may write one out. So they're only taken to be the same
// ones if both parts have equally many, none of them may be in a section that the other part lacks,
// and matching them needs no cut in the longer part.
fn split_at_repeats(
  first: Side,
  second: Side,
  stretch: Stretch,
  matched: Anchor,
) -> List<Stretch>? {
  if first.part.repeats_in(stretch.first).size != second.part.repeats_in(stretch.second).size {
    return none
  }

  if repeats_after_own_landmark(first, stretch.first, second, stretch.second, matched.first)
      or repeats_after_own_landmark(second, stretch.second, first, stretch.first, matched.second) {
    return none
  }

  pieces = stretch.split_at(agree(first, second, stretch, :repeat_sign).anchors)
  is_one_way = pieces.sum(piece => piece.difference()) == stretch.difference()
  if pieces.size > 1 and is_one_way { pieces } else { none }
}

// Whether a repeat in our span begins at or after a landmark that the other part lacks in its span.
// One at `matched` doesn't count, since the parts are known to be together there.
fn repeats_after_own_landmark(
  side: Side,
  ours: Span,
  other: Side,
  theirs: Span,
  matched: Tick,
) -> Bool {
  last_repeat = side.part.repeats_in(ours).last() else return false
  their_keys = Set.of(other.signposts.within(:landmark, theirs).map(landmark => landmark.key))
  side.signposts.within(:landmark, ours).any(landmark => {
    matched < landmark.at <= last_repeat.span.start and not their_keys.has(landmark.key)
  })
}

fn agree(first: Side, second: Side, stretch: Stretch, clue: Clue) -> Agreement {
  var ours = first.signposts.within(clue, stretch.first)
  var theirs = second.signposts.within(clue, stretch.second)
  if clue is :meter_change {
    (our_start, our_end) = meters_at_edges(first.part, stretch.first)
    (their_start, their_end) = meters_at_edges(second.part, stretch.second)
    drops = (our_start.differs_only_outside(their_start), our_end.differs_only_outside(their_end))
    ours = without_edges(ours, stretch.first, drops)
    theirs = without_edges(theirs, stretch.second, drops)
  }

  anchors.agree(ours, theirs, stretch)
}

// The ticks in a full bar, on either side of a stretch's edge.
data Meters { inside: Int, outside: Int? }

// The span can't be empty.
fn meters_at_edges(part: Timeline, span: Span) -> (Meters, Meters) {
  before: Int? = if span.start > 0 { part.bar_at(span.start - 1).full_size } else { none }
  after: Int? = if span.end < part.span().end { part.bar_at(span.end).full_size } else { none }
  (
    Meters { inside: part.bar_at(span.start).full_size, outside: before },
    Meters { inside: part.bar_at(span.end - 1).full_size, outside: after },
  )
}

// If so, a change of meter at this edge comes from a difference in the next stretch, such as a cut.
// It mustn't be matched with one further in.
fn Meters.differs_only_outside(self, other: Meters) -> Bool {
  @inside == other.inside and @outside != other.outside
}

fn without_edges(signposts: [Signpost], span: Span, drops: (Bool, Bool)) -> [Signpost] {
  var kept = signposts
  if drops.0 and kept.first()?.at == span.start { kept = kept[1..] }
  if drops.1 and kept.last()?.at == span.end { kept = kept[..kept.size - 1] }
  kept
}

fn locate_cuts(first: Side, second: Side, stretch: Stretch) -> List<Anchor> {
  if stretch.first.size() > stretch.second.size() { return cuts.locate(first, second, stretch) }
  cuts.locate(second, first, Stretch { first: stretch.second, second: stretch.first })
    .map(anchor => Anchor { first: anchor.second, second: anchor.first })
}
