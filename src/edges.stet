// The ways that two editions may differ in their opening and closing bars without there being a
// cut. One prints an upbeat alone, say, where the other fills up its bar with rests.
import ./anchors { Anchor, Stretch, between }
import ./concordance { Step }
import ./timeline { Tick, Timeline }

// Each part plays `opening`, an upbeat that both have, the `inner` stretch, and then `closing`.
pub data Edges { opening: Step, upbeat: Tick, inner: Stretch, closing: Step }

const nothing = Step { kind: :padding, first: 0, second: 0 }

// Lists the likeliest first. The list always has the reading in which nothing differs.
pub fn readings(first: Timeline, second: Timeline) -> List<Edges> {
  var found = List<Edges>()
  for closing in closings(first, second) {
    end = Anchor {
      first: first.span().end - closing.first,
      second: second.span().end - closing.second,
    }

    for (opening, upbeat) in openings(first, second) {
      start = Anchor { first: opening.first + upbeat, second: opening.second + upbeat }
      if start.first <= end.first and start.second <= end.second {
        found.push(Edges { opening, upbeat, inner: between(start, end), closing })
      }
    }
  }

  found
}

fn openings(first: Timeline, second: Timeline) -> List<(Step, Tick)> {
  (ours, theirs) = (first.bars[0], second.bars[0])
  are_alike = ours.full_size == theirs.full_size and ours.end_position() == theirs.end_position()
  if not are_alike or (ours.offset == 0 and theirs.offset == 0) { return [(nothing, 0)] }

  (our_size, their_size) = (ours.span.size(), theirs.span.size())
  upbeat = min(our_size, their_size)
  padding = Step { kind: :padding, first: our_size - upbeat, second: their_size - upbeat }
  var found: List<(Step, Tick)> = [(padding, upbeat), (nothing, 0)]

  // A part that doesn't play in the upbeat may leave it out altogether.
  if theirs.offset == 0 {
    found.push((Step { kind: :missing, first: our_size, second: 0 }, 0))
  }

  if ours.offset == 0 {
    found.push((Step { kind: :missing, first: 0, second: their_size }, 0))
  }

  found
}

fn closings(first: Timeline, second: Timeline) -> List<Step> {
  (ours, theirs) = (first.bars[first.bars.size - 1], second.bars[second.bars.size - 1])
  shared_end = min(ours.end_position(), theirs.end_position())
  padding = Step {
    kind: :padding,
    first: ours.end_position() - shared_end,
    second: theirs.end_position() - shared_end,
  }

  are_alike = ours.full_size == theirs.full_size
    and max(ours.offset, theirs.offset) < shared_end
    and max(ours.end_position(), theirs.end_position()) <= ours.full_size
  if are_alike and padding != nothing { [padding, nothing] } else { [nothing] }
}

// Puts the edges around the steps that align the inner stretch.
pub fn Edges.around(self, take inner: List<Step>) -> List<Step> {
  var steps = inner.filter(step => step.first > 0 or step.second > 0)

  // A cut that may begin straight after the upbeat may as well begin with it.
  if edit steps.first() is some(step) and step.kind is :unsure {
    step.first += @upbeat
    step.second += @upbeat
  } else {
    steps.insert(0, Step { kind: :paired, first: @upbeat, second: @upbeat })
  }

  [@opening] + steps + [@closing]
}
