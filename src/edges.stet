// The ways that two editions may differ in their opening and closing bars without there being a
// cut. One prints an upbeat alone, say, where the other fills up its bar with rests.
import ./anchors { Anchor, Stretch, between }
import ./concordance { Step }
import ./landmarks { landmark_key }
import ./timeline { PlayedBar, Tick, Timeline }

// Each part plays `opening`, an upbeat that both have, the `inner` stretch, and then `closing`.
pub data Edges {
  opening: Step,
  upbeat: Tick,              // If agreed music begins in the upbeat, this is just what's before it.
  is_downbeat_marked: Bool,  // Both parts have the same landmark just after the upbeat.
  inner: Stretch,
  closing: Step,
}

pub spec fn Edges.are_unpaired(self) -> Bool {
  @opening.kind is not :paired and @closing.kind is not :paired
}

const nothing = Step { kind: :padding, first: 0, second: 0 }

// Returns where the music after `upbeat` begins.
pub fn Edges.start(self) -> Anchor { after(@opening, @upbeat) }

fn after(opening: Step, upbeat: Tick) -> Anchor {
  Anchor { first: opening.first + upbeat, second: opening.second + upbeat }
}

// Returns the stretches that the edges bear on: the one before the `same` music, and the one after.
pub fn Edges.outer_stretches(self, same: [Stretch]) -> List<Stretch> {
  if same.is_empty() { return [@inner] }
  [between(@start(), same[0].start()), between(same[same.size - 1].end(), @inner.end())]
}

// Lists those that leave room for the `same` music, the likeliest first. There's always at least
// one.
pub fn readings(first: Timeline, second: Timeline, same: [Stretch]) -> List<Edges> {
  claim every reading in result { reading.are_unpaired() }

  is_downbeat_marked = share_a_landmark(first.bars.get(1), second.bars.get(1))
  var found = List<Edges>()
  for closing in closings(first, second) {
    end = Anchor {
      first: first.span().end - closing.first,
      second: second.span().end - closing.second,
    }

    if same.last() is some(last) and not last.end().is_by(end) { continue }
    for (opening, upbeat) in openings(first, second) {
      start = after(opening, upbeat)
      if not start.is_by(end) { continue }
      edges = Edges { opening, upbeat, is_downbeat_marked, inner: between(start, end), closing }
      agreed_start = same.first()?.start() else end

      // Agreed music that begins in the upbeat, and in step with it, settles the opening.
      before = agreed_start.first - opening.first
      if not same.is_empty() and 0 <= before < upbeat and agreed_start.lead() == start.lead() {
        found.push(Edges { ..edges, upbeat: before })
        break
      }

      if start.is_by(agreed_start) { found.push(edges) }
    }
  }

  found
}

// Outer bars that differ may only be left as they stand if one part alone has that end of the
// music. Otherwise they could be paired with their barlines out of step. `pieces` are the inner
// stretch divided at its landmarks, and `likeliest` is the first of the readings.
pub fn Edges.is_in_step(self, likeliest: Edges, pieces: [Stretch]) -> Bool {
  is_start_left = @opening == nothing and likeliest.opening != nothing
  is_end_left = @closing == nothing and likeliest.closing != nothing
  (not is_start_left or pieces.first()?.is_one_sided() != false)
    and (not is_end_left or pieces.last()?.is_one_sided() != false)
}

fn openings(first: Timeline, second: Timeline) -> List<(Step, Tick)> {
  (ours, theirs) = (first.bars[0], second.bars[0])
  are_alike = ours.full_size == theirs.full_size and ours.end_position() == theirs.end_position()
  if not are_alike or (ours.offset == 0 and theirs.offset == 0) { return [(nothing, 0)] }

  (our_size, their_size) = (ours.span.size(), theirs.span.size())
  upbeat = min(our_size, their_size)
  padding = Step { kind: :padding, first: our_size - upbeat, second: their_size - upbeat }
  var found: List<(Step, Tick)> = [(padding, upbeat), (nothing, 0)]

  // A part may leave out the upbeat altogether. But that looks just like a filled-up bar and a cut
  // of one bar, so it takes a landmark to say so.
  if starts_after_upbeat(second, first) {
    found.push((Step { kind: :missing, first: our_size, second: 0 }, 0))
  }

  if starts_after_upbeat(first, second) {
    found.push((Step { kind: :missing, first: 0, second: their_size }, 0))
  }

  found
}

fn starts_after_upbeat(part: Timeline, other: Timeline) -> Bool {
  part.bars[0].offset == 0 and share_a_landmark(part.bars.first(), other.bars.get(1))
}

fn share_a_landmark(ours: read PlayedBar?, theirs: read PlayedBar?) -> Bool {
  our_bar = ours else return false
  their_bar = theirs else return false
  keys = our_bar.landmarks.map(landmark_key)
  their_bar.landmarks.any(name => keys.has(landmark_key(name)))
}

fn closings(first: Timeline, second: Timeline) -> List<Step> {
  (ours, theirs) = (first.bars[first.bars.size - 1], second.bars[second.bars.size - 1])
  shared_end = min(ours.end_position(), theirs.end_position())
  padding = Step {
    kind: :padding,
    first: ours.end_position() - shared_end,
    second: theirs.end_position() - shared_end,
  }

  are_alike = ours.full_size == theirs.full_size
    and max(ours.offset, theirs.offset) < shared_end
    and max(ours.end_position(), theirs.end_position()) <= ours.full_size
  if are_alike and padding != nothing { [padding, nothing] } else { [nothing] }
}

// Puts the edges around the steps that align the inner stretch. An edge is only certain if the
// music next to it is, since a cut may take in the edge too.
pub fn Edges.around(self, take inner: List<Step>) -> List<Step> {
  proved require @are_unpaired() and every step in inner { step.is_even() }
  claim every step in result { step.is_even() }

  var steps = inner.filter(step => step.first > 0 or step.second > 0)
  start = [@opening, Step { kind: :paired, first: @upbeat, second: @upbeat }]
  at_start = count_in_doubt(steps, @upbeat > 0 and not @is_downbeat_marked)
  if at_start == 0 {
    steps = start + steps
  } else {
    steps = [as_one_cut(start + steps[..at_start])] + steps[at_start..]
  }

  at_end = count_in_doubt(steps.reversed(), @closing != nothing)
  last = steps.split_off(steps.size - at_end) + [@closing]
  steps + if at_end == 0 { last } else { [as_one_cut(last)] }
}

// Counts the steps that can't be told apart from an edge, going in from it. `is_a_guess` says
// that the edge takes the parts' outer bars to be the same bar, with nothing to show that they are.
fn count_in_doubt(steps: [Step], is_a_guess: Bool) -> Size {
  if steps.first()?.kind == :unsure { return 1 }
  if not is_a_guess { return 0 }
  steps.find_where(step => step.kind is not :missing) else steps.size
}

// If only one part has any of this music, there's no doubt about what's missing.
fn as_one_cut(steps: [Step]) -> Step {
  (first, second) = (steps.sum(step => step.first), steps.sum(step => step.second))
  Step { kind: if first == 0 or second == 0 { :missing } else { :unsure }, first, second }
}
