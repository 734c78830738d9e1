// Aligns two parts. Matching signposts divide them into stretches, and each stretch is divided
// again until it has no more to go by. Then its two lengths say whether it has a cut.
import ./anchors { Agreement, Stretch }
import ./concordance { Concordance, Step }
import ./cuts { Window }
import ./edges { Edges }
import ./signposts { Clue, Side }
import ./timeline { Span, Timeline }

// Both parts have to be measured in the same ticks.
pub fn align(first: Timeline, second: Timeline) -> Concordance {
  // Every tick of both parts is accounted for.
  claim result.ends() == (first.span().end, second.span().end)

  reading = best_edges(first, second)
  inner = reading.inner
  var steps = List<Step>()
  divide(Side(first, inner.first), Side(second, inner.second), inner, edit steps)

  var concordance = Concordance()
  for step in reading.around(steps) { concordance.add(step) }
  if concordance.ends() != (first.span().end, second.span().end) {
    panic("the alignment doesn't cover both parts")
  }

  concordance
}

// Chooses the reading of the outer bars that suits the landmarks, with the fewest cuts.
fn best_edges(first: Timeline, second: Timeline) -> Edges {
  edges.readings(first, second).min_by(reading => {
    inner = reading.inner
    score = agree(Side(first, inner.first), Side(second, inner.second), inner, :landmark).score
    (-score.matches, score.cuts)
  }) else panic("there's always the plain reading")
}

fn divide(first: Side, second: Side, stretch: Stretch, edit steps: List<Step>) {
  if stretch.first.size() == 0 or stretch.second.size() == 0 {
    steps.push(stretch.as_step(:missing))
    return
  }

  var fewest_cuts = 0
  for clue in Clue.all {
    agreement = agree(first, second, stretch, clue)
    pieces = stretch.split_at(agreement.anchors)

    // Either edition may write out a repeat that the other signs, so two repeats that are out of
    // step needn't be the same one. They may share out what the shorter part lacks, but no more.
    is_trusted =
      clue is not :repeat_sign or pieces.sum(piece => piece.difference()) == stretch.difference()
    if pieces.size > 1 and is_trusted {
      for piece in pieces { divide(first, second, piece, edit steps) }
      return
    }

    if clue is not :repeat_sign { fewest_cuts = max(fewest_cuts, agreement.score.cuts) }
  }

  // Equal lengths aren't enough, since signposts may show that cuts cancel each other out.
  match fewest_cuts {
    0 => steps.push(stretch.as_step(:paired))
    1 => steps.append(around_cut(stretch, locate_cut(first, second, stretch)))
    else => steps.push(stretch.as_step(:unsure))
  }
}

fn agree(first: Side, second: Side, stretch: Stretch, clue: Clue) -> Agreement {
  anchors.agree(
    first.signposts.within(clue, stretch.first),
    second.signposts.within(clue, stretch.second),
    stretch,
  )
}

fn locate_cut(first: Side, second: Side, stretch: Stretch) -> Window {
  if stretch.first.size() > stretch.second.size() {
    cuts.locate(first, stretch.first, second, stretch.second)
  } else {
    cuts.locate(second, stretch.second, first, stretch.first)
  }
}

// Pairs what's certainly before the cut, and what's certainly after it.
fn around_cut(stretch: Stretch, window: Window) -> List<Step> {
  before = window.earliest
  after = min(stretch.first.size(), stretch.second.size()) - window.latest
  [
    Step { kind: :paired, first: before, second: before },
    Step {
      kind: if window.earliest == window.latest { :missing } else { :unsure },
      first: stretch.first.size() - before - after,
      second: stretch.second.size() - before - after,
    },
    Step { kind: :paired, first: after, second: after },
  ]
}
