// Aligns two parts. Matching signposts divide them into stretches, and each stretch is divided
// again until it has no more to go by. Then its two lengths say whether it has a cut.
import ./anchors { Agreement, Anchor, Stretch }
import ./concordance { Concordance, Kind, Step }
import ./cuts
import ./edges { Edges }
import ./signposts { Clue, Side }
import ./timeline { Span, Timeline }

// Both parts have to be measured in the same ticks.
pub fn align(first: Timeline, second: Timeline) -> Concordance {
  // Every tick of both parts is accounted for.
  claim result.ends() == (first.span().end, second.span().end)

  reading = best_edges(first, second)
  inner = reading.inner
  var steps = List<Step>()
  divide(Side(first, inner.first), Side(second, inner.second), inner, edit steps)

  var concordance = Concordance()
  for step in reading.around(steps) { concordance.add(step) }
  if concordance.ends() != (first.span().end, second.span().end) {
    panic("the alignment doesn't cover both parts")
  }

  concordance
}

// Chooses the reading of the outer bars that suits the landmarks, with the fewest cuts.
fn best_edges(first: Timeline, second: Timeline) -> Edges {
  readings = edges.readings(first, second)
  readings.min_by(reading => {
    inner = reading.inner
    agreement = agree(Side(first, inner.first), Side(second, inner.second), inner, :landmark)
    is_in_step = reading.is_in_step(readings[0], inner.split_at(agreement.anchors))
    (not is_in_step, -agreement.score.matches, agreement.score.cuts)
  }) else panic("there's always the plain reading")
}

fn divide(first: Side, second: Side, stretch: Stretch, edit steps: List<Step>) {
  match examine(first, second, stretch) {
    :whole(kind) => steps.push(stretch.as_step(kind))
    :pieces(pieces) => for piece in pieces { divide(first, second, piece, edit steps) }
  }
}

type Finding = whole(Kind) | pieces(List<Stretch>)

fn examine(first: Side, second: Side, stretch: Stretch) -> Finding {
  if stretch.is_one_sided() { return :whole(:missing) }

  // Equal lengths aren't enough, since signposts may show that cuts cancel each other out.
  var has_cut = false
  for clue in [Clue.landmark, Clue.meter_change] {
    agreement = agree(first, second, stretch, clue)
    pieces = stretch.split_at(agreement.anchors)
    if pieces.size > 1 { return :pieces(pieces) }
    if agreement.score.cuts > 0 { has_cut = true }
  }

  if stretch.difference() == 0 {
    return :whole(if has_cut { :unsure } else { :paired })
  }

  if split_at_repeats(first, second, stretch) is some(pieces) { return :pieces(pieces) }

  by_cuts = stretch.split_at(locate_cuts(first, second, stretch))
  if by_cuts.size > 1 { :pieces(by_cuts) } else { :whole(:unsure) }
}

// Repeats have no names, and either edition may write one out. So they're only taken to be the same
// ones if both parts have equally many, none of them may be in a section that the other part lacks,
// and matching them needs no cut in the longer part.
fn split_at_repeats(first: Side, second: Side, stretch: Stretch) -> List<Stretch>? {
  if first.part.repeats_in(stretch.first).size != second.part.repeats_in(stretch.second).size {
    return none
  }

  if repeats_after_own_landmark(first, stretch.first, second, stretch.second)
      or repeats_after_own_landmark(second, stretch.second, first, stretch.first) {
    return none
  }

  pieces = stretch.split_at(agree(first, second, stretch, :repeat_sign).anchors)
  is_one_way = pieces.sum(piece => piece.difference()) == stretch.difference()
  if pieces.size > 1 and is_one_way { pieces } else { none }
}

// Whether a repeat in our span begins at or after a landmark that the other part lacks in its span.
// A landmark at the very start doesn't count, since the parts are matched there.
fn repeats_after_own_landmark(side: Side, ours: Span, other: Side, theirs: Span) -> Bool {
  last_repeat = side.part.repeats_in(ours).last() else return false
  their_keys = Set.of(other.signposts.within(:landmark, theirs).map(landmark => landmark.key))
  side.signposts.within(:landmark, ours).any(landmark => {
    ours.start < landmark.at <= last_repeat.span.start and not their_keys.has(landmark.key)
  })
}

fn agree(first: Side, second: Side, stretch: Stretch, clue: Clue) -> Agreement {
  anchors.agree(
    first.signposts.within(clue, stretch.first),
    second.signposts.within(clue, stretch.second),
    stretch,
  )
}

fn locate_cuts(first: Side, second: Side, stretch: Stretch) -> List<Anchor> {
  if stretch.first.size() > stretch.second.size() { return cuts.locate(first, second, stretch) }
  cuts.locate(second, first, Stretch { first: stretch.second, second: stretch.first })
    .map(anchor => Anchor { first: anchor.second, second: anchor.first })
}
