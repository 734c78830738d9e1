// The ways that two editions may differ in their opening and closing bars without there being a
// cut. One prints an upbeat alone, say, where the other fills up its bar with rests.
import ./anchors { Anchor, Stretch, between }
import ./concordance { Step }
import ./signposts { landmark_key }
import ./timeline { Tick, Timeline }

// Each part plays `opening`, an upbeat that both have, the `inner` stretch, and then `closing`.
pub data Edges { opening: Step, upbeat: Tick, inner: Stretch, closing: Step }

pub spec fn Edges.are_unpaired(self) -> Bool {
  @opening.kind is not :paired and @closing.kind is not :paired
}

const nothing = Step { kind: :padding, first: 0, second: 0 }

// Lists the likeliest first. There's always at least one.
pub fn readings(first: Timeline, second: Timeline) -> List<Edges> {
  claim every reading in result { reading.are_unpaired() }

  var found = List<Edges>()
  for closing in closings(first, second) {
    end = Anchor {
      first: first.span().end - closing.first,
      second: second.span().end - closing.second,
    }

    for (opening, upbeat) in openings(first, second) {
      start = Anchor { first: opening.first + upbeat, second: opening.second + upbeat }
      if start.first <= end.first and start.second <= end.second {
        found.push(Edges { opening, upbeat, inner: between(start, end), closing })
      }
    }
  }

  found
}

// Outer bars that differ may only be left as they stand if one part alone has that end of the
// music. Otherwise they could be paired with their barlines out of step. `pieces` are the inner
// stretch divided at its landmarks, and `likeliest` is the first of the readings.
pub fn Edges.is_in_step(self, likeliest: Edges, pieces: [Stretch]) -> Bool {
  is_start_left = @opening == nothing and likeliest.opening != nothing
  is_end_left = @closing == nothing and likeliest.closing != nothing
  (not is_start_left or pieces.first()?.is_one_sided() != false)
    and (not is_end_left or pieces.last()?.is_one_sided() != false)
}

fn openings(first: Timeline, second: Timeline) -> List<(Step, Tick)> {
  (ours, theirs) = (first.bars[0], second.bars[0])
  are_alike = ours.full_size == theirs.full_size and ours.end_position() == theirs.end_position()
  if not are_alike or (ours.offset == 0 and theirs.offset == 0) { return [(nothing, 0)] }

  (our_size, their_size) = (ours.span.size(), theirs.span.size())
  upbeat = min(our_size, their_size)
  padding = Step { kind: :padding, first: our_size - upbeat, second: their_size - upbeat }
  var found: List<(Step, Tick)> = [(padding, upbeat), (nothing, 0)]

  // A part may leave out the upbeat altogether. But that looks just like a filled-up bar and a cut
  // of one bar, so it takes a landmark to say so.
  if starts_after_upbeat(second, first) {
    found.push((Step { kind: :missing, first: our_size, second: 0 }, 0))
  }

  if starts_after_upbeat(first, second) {
    found.push((Step { kind: :missing, first: 0, second: their_size }, 0))
  }

  found
}

fn starts_after_upbeat(part: Timeline, other: Timeline) -> Bool {
  downbeat = other.bars.get(1) else return false
  names = part.bars[0].landmarks.map(landmark_key)
  part.bars[0].offset == 0 and downbeat.landmarks.any(name => names.has(landmark_key(name)))
}

fn closings(first: Timeline, second: Timeline) -> List<Step> {
  (ours, theirs) = (first.bars[first.bars.size - 1], second.bars[second.bars.size - 1])
  shared_end = min(ours.end_position(), theirs.end_position())
  padding = Step {
    kind: :padding,
    first: ours.end_position() - shared_end,
    second: theirs.end_position() - shared_end,
  }

  are_alike = ours.full_size == theirs.full_size
    and max(ours.offset, theirs.offset) < shared_end
    and max(ours.end_position(), theirs.end_position()) <= ours.full_size
  if are_alike and padding != nothing { [padding, nothing] } else { [nothing] }
}

// Puts the edges around the steps that align the inner stretch. An edge is only certain if the
// music next to it is, since a cut may take in the edge too.
pub fn Edges.around(self, take inner: List<Step>) -> List<Step> {
  proved require @are_unpaired() and every step in inner { step.is_even() }
  claim every step in result { step.is_even() }

  var steps = inner.filter(step => step.first > 0 or step.second > 0)
  start = [@opening, Step { kind: :paired, first: @upbeat, second: @upbeat }]
  if edit steps.first() is some(first) and casts_doubt(first, @opening) {
    first = as_unsure(start + [first])
  } else {
    steps = start + steps
  }

  if edit steps.last() is some(last) and casts_doubt(last, @closing) {
    last = as_unsure([last, @closing])
  } else {
    steps.push(@closing)
  }

  steps
}

fn casts_doubt(neighbor: Step, edge: Step) -> Bool {
  neighbor.kind is :unsure
    or (neighbor.kind is :missing and edge.kind is :padding and edge != nothing)
}

fn as_unsure(steps: [Step]) -> Step {
  Step {
    kind: :unsure,
    first: steps.sum(step => step.first),
    second: steps.sum(step => step.second),
  }
}
