// Aligns two parts. Agreed music and matching signposts divide them into stretches, and each
// stretch is divided again until it has no more to go by. Then its two lengths say whether it has a
// cut.
import ./agreed { Agreed }
import ./anchors { Agreement, Anchor, Stretch, between }
import ./concordance { Concordance, Kind, Step }
import ./cuts
import ./edges { Edges }
import ./gaps
import ./landmarks { Landmarked, landmarked }
import ./meter_changes
import ./pickups
import ./repeat_signs
import ./returns
import ./sides { Side }
import ./timeline { Timeline }

// Both parts have to be measured in the same ticks.
pub fn align(first: Timeline, second: Timeline, agreed: Agreed = Agreed.nothing()) -> Concordance {
  // Every tick of both parts is accounted for.
  claim result.ends() == (first.span().end, second.span().end)

  // The players' word is kept.
  claim agreed.holds_in(result)

  // Parts that have no cut keep their table, if it's what was agreed. The stretches between agreed
  // music have less to go by, and might seem to have one.
  is_silent = agreed == Agreed.nothing()
  if is_silent or edges.readings(first, second, []).any(it => it.inner.difference() == 0) {
    unaided = concordance_of(first, second, steps_around(landmarked(first), landmarked(second), []))
    if agreed.is_kept_by(unaided) and (is_silent or not unaided.has_cut()) { return unaided }
  }

  rest = steps_without_gaps(first, second, agreed)
  concordance =
    concordance_of(first, second, gaps.put_back(rest, agreed.only_first, agreed.only_second))
  if not agreed.is_kept_by(concordance) { panic("the alignment doesn't keep what was agreed") }
  concordance
}

// Aligns the parts as though neither played the music that the other is said to lack.
fn steps_without_gaps(first: Timeline, second: Timeline, agreed: Agreed) -> List<Step> {
  claim every step in result { step.is_even() }

  Agreed { same, only_first, only_second } = agreed
  if first.without(only_first) is some(ours) and second.without(only_second) is some(theirs) {
    return steps_around(
      landmarks.landmarked_without(first, only_first, ours),
      landmarks.landmarked_without(second, only_second, theirs),
      same.map(it => Stretch {
        first: only_first.closed(it.first),
        second: only_second.closed(it.second),
      }),
    )
  }

  // One part has nothing left.
  left = Stretch {
    first: only_first.closed(first.span()),
    second: only_second.closed(second.span()),
  }

  [left.as_step(:missing)]
}

fn concordance_of(first: Timeline, second: Timeline, steps: [Step]) -> Concordance {
  proved require every step in steps { step.is_even() }
  claim result.ends() == (first.span().end, second.span().end)

  var concordance = Concordance()
  for step in steps { concordance.add(step) }
  if concordance.ends() != (first.span().end, second.span().end) {
    panic("the alignment doesn't cover both parts")
  }

  concordance
}

// Pairs the `same` music, which is in playing order, and aligns each stretch around it.
fn steps_around(take first: Landmarked, take second: Landmarked, same: [Stretch]) -> List<Step> {
  claim every step in result { step.is_even() }

  likeliest = edges.readings(first.part, second.part, [])[0]
  returns.count_names_alike(edit first, edit second, likeliest.inner)
  reading = best_edges(first, second, same)
  (ours, theirs) = sides.of(first, second, reading.inner)
  var steps = List<Step>(), start = reading.start()
  for stretch in same {
    divide(ours, theirs, between(start, stretch.start()), start, edit steps)
    steps.push(Step { kind: :paired, first: stretch.first.size(), second: stretch.first.size() })
    start = stretch.end()
  }

  divide(ours, theirs, between(start, reading.inner.end()), start, edit steps)
  reading.around(steps)
}

// Chooses the reading of the outer bars that has the fewest drawbacks, or the likeliest of those.
fn best_edges(first: Landmarked, second: Landmarked, same: [Stretch]) -> Edges {
  claim result.are_unpaired()

  readings = edges.readings(first.part, second.part, same)
  if readings.size == 1 { return readings[0] }
  readings.min_by(reading => drawbacks(first, second, same, reading, likeliest: readings[0]))
    else panic("there's always the plain reading")
}

// What tells against a reading of the outer bars. Each field only counts if those above it are
// equal.
data Drawbacks {
  // Bars may be paired with their barlines out of step. That would move notes to the wrong beat
  // with no flag, so no number of landmarks makes up for it.
  is_out_of_step: Bool,

  // Matches come before cuts, as they do in a Score. A landmark is something that both players saw,
  // so a reading mustn't save a cut by ignoring one.
  minus_matches: Int,
  cuts: Int,

  // One part opens with a named pickup that the other has further in, and it isn't taken for the
  // same one. That's only a hint, so it just breaks a tie.
  parts_a_pickup: Bool,
}

Drawbacks is Ordered

fn drawbacks(
  first: Landmarked,
  second: Landmarked,
  same: [Stretch],
  reading: Edges,
  likeliest: Edges,
) -> Drawbacks {
  (ours, theirs) = sides.of(first, second, reading.inner)
  var pieces = List<Stretch>(), matches = 0, cut_count = 0, parts_a_pickup = false
  for index, stretch in reading.outer_stretches(same) {
    Agreement { pairs, score } = landmarks.agree(ours, theirs, stretch)
    pieces.append(pickups.split(ours, theirs, stretch, pairs))
    matches += score.matches
    cut_count += score.cuts
    if index == 0 {
      parts_a_pickup = pairs.first()?.has_unequal_upbeats() == true
    }
  }

  Drawbacks {
    is_out_of_step: not reading.is_in_step(likeliest, pieces),
    minus_matches: -matches,
    cuts: cut_count,
    parts_a_pickup,
  }
}

// `matched` is the last place, up to the stretch's start, where the parts are known to be together
// from their opening, their signposts or the players' word.
fn divide(first: Side, second: Side, stretch: Stretch, matched: Anchor, edit steps: List<Step>) {
  proved require every step in steps { step.is_even() }
  claim every step in steps { step.is_even() }

  match examine(first, second, stretch, matched) {
    :whole(kind) => steps.push(stretch.as_step(kind))
    :at_signposts(pieces) => for index, piece in pieces {
      divide(first, second, piece, if index == 0 { matched } else { piece.start() }, edit steps)
    }
    :at_cuts(pieces) => for piece in pieces { divide(first, second, piece, matched, edit steps) }
  }
}

type Finding = whole(Kind) | at_signposts(List<Stretch>) | at_cuts(List<Stretch>)

fn examine(first: Side, second: Side, stretch: Stretch, matched: Anchor) -> Finding {
  claim if result is :whole(kind) { stretch.as_step(kind).is_even() }

  if stretch.is_one_sided() { return :whole(:missing) }

  // The clues are tried in order of how far they're trusted.
  names = landmarks.agree(first, second, stretch)
  by_names = pickups.split(first, second, stretch, names.pairs)
  if by_names.size > 1 { return :at_signposts(by_names) }

  meters = meter_changes.agree(first, second, stretch, has_cut: names.score.cuts > 0)
  by_meters = pickups.split(first, second, stretch, meters.pairs)
  if by_meters.size > 1 { return :at_signposts(by_meters) }

  // Equal lengths aren't enough, since signposts may show that cuts cancel each other out.
  if stretch.difference() == 0 {
    has_cut = names.score.cuts > 0 or meters.score.cuts > 0
    return :whole(if has_cut { :unsure } else { :paired })
  }

  if repeat_signs.split(first, second, stretch, matched) is some(pieces) {
    return :at_signposts(pieces)
  }

  by_cuts = stretch.split_at(cuts.locate(first, second, stretch))
  if by_cuts.size > 1 { :at_cuts(by_cuts) } else { :whole(:unsure) }
}
