// Aligns two parts. Matching signposts divide them into stretches, and each stretch is divided
// again until it has no more to go by. Then its two lengths say whether it has a cut.
import ./anchors { Anchor, Stretch }
import ./concordance { Concordance, Step }
import ./signposts { Clue, Signposts }
import ./timeline { Span, Timeline }

pub data Side { part: read Timeline, signposts: Signposts }

// Both parts have to be measured in the same ticks.
pub fn align(first: Timeline, second: Timeline) -> Concordance {
  // Every tick of both parts is accounted for.
  claim result.ends() == (first.span().end, second.span().end)

  var steps = List<Step>()
  divide(
    Side { part: first, signposts: Signposts(first) },
    Side { part: second, signposts: Signposts(second) },
    Stretch { first: first.span(), second: second.span() },
    edit steps,
  )

  var concordance = Concordance()
  for step in steps { concordance.add(step) }
  if concordance.ends() != (first.span().end, second.span().end) {
    panic("the alignment doesn't cover both parts")
  }

  concordance
}

fn divide(first: Side, second: Side, stretch: Stretch, edit steps: List<Step>) {
  if stretch.first.size() == 0 or stretch.second.size() == 0 {
    steps.push(stretch.as_step(:missing))
    return
  }

  var cuts = 0
  for clue in Clue.all {
    agreement = anchors.agree(
      first.signposts.within(clue, stretch.first),
      second.signposts.within(clue, stretch.second),
      stretch,
    )
    pieces = stretch.split_at(agreement.anchors)
    if pieces.size > 1 {
      for piece in pieces { divide(first, second, piece, edit steps) }
      return
    }

    cuts = max(cuts, agreement.score.cuts)
  }

  // Equal lengths aren't enough, since signposts may show that cuts cancel each other out.
  steps.push(stretch.as_step(if cuts == 0 { :paired } else { :unsure }))
}
