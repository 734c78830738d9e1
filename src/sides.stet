// Gathers the signposts of the two parts that are being aligned, and clips them to a stretch.
import ./anchors { Anchor, Stretch }
import ./echoes { Echo }
import ./landmarks { Landmarked, put_in_one_order }
import ./meter_changes
import ./repeat_signs
import ./signposts { Signpost, clamped, is_among, within }
import ./timeline { Span, Tick, Timeline }

// The signposts that go with a named pickup.
pub type Clue = landmark | meter_change

// One of the two parts.
pub type Side {
  pub readonly part: read Timeline,
  pub readonly echoes: List<Echo>,
  pub readonly repeat_signs: List<Signpost>,
  landmarks: List<Signpost>,
  landmark_keys: Set<Text>,
  meter_changes: List<Signpost>,
}

// A signpost outside `inner` counts as at its edge, so that it doesn't matter whether a tempo is
// typed before an opening pickup or after it.
pub fn of(first: Landmarked, second: Landmarked, inner: Stretch) -> (Side, Side) {
  var ours = moved_into(first.part, inner.first, first.landmarks)
  var theirs = moved_into(second.part, inner.second, second.landmarks)
  put_in_one_order(edit ours, edit theirs)
  (Side(first.part, inner.first, ours), Side(second.part, inner.second, theirs))
}

fn Side.new(part: Timeline, inner: Span, take found: List<Signpost>) -> Side {
  Side {
    part,
    landmark_keys: Set.of(found.map(landmark => landmark.key)),
    echoes: echoes.of(part, found),
    landmarks: found,
    meter_changes: moved_into(part, inner, meter_changes.of(part)),
    repeat_signs: moved_into(part, inner, repeat_signs.of(part)),
  }
}

// Also drops a signpost that's given twice at one moment.
fn moved_into(part: Timeline, span: Span, take found: List<Signpost>) -> List<Signpost> {
  var moved = List<Signpost>(), index = 0, first_here = 0
  for post in take found {
    var inside = clamped(post, span)
    if moved.last()?.at != inside.at { first_here = moved.size }
    if moved[first_here..].any(other => other.key == inside.key) { continue }
    while index < part.bars.size and part.bars[index].span.end <= inside.at { index += 1 }
    inside.bar_size = part.bars.get(index)?.span.size() else 0
    moved.push(inside)
  }

  moved
}

pub fn Side.has_landmark(self, key: Str) -> Bool { @landmark_keys.has(key) }

pub fn Side.has_landmark_at(self, key: Str, at: Int) -> Bool { is_among(@landmarks, key, at) }

pub fn share_a_meter(first: Side, ours: Tick, second: Side, theirs: Tick) -> Bool {
  first.part.bar_at(ours).full_size == second.part.bar_at(theirs).full_size
}

// If either part is in a pickup with a landmark at this moment, returns the ticks to its downbeat.
pub fn upbeat_at(first: Side, second: Side, moment: Anchor) -> Tick {
  max(first.upbeat_at(moment.first), second.upbeat_at(moment.second))
}

fn Side.upbeat_at(self, tick: Tick) -> Tick {
  next = @landmarks.get(@landmarks.partition_point(post => post.at <= tick)) else return 0
  if next.start() <= tick { next.at - tick } else { 0 }
}

// Leaves out a named pickup that the stretch begins with.
pub fn from_downbeat(first: Side, second: Side, stretch: Stretch) -> Stretch {
  upbeat = upbeat_at(first, second, stretch.start())
  Stretch { first: skipping(upbeat, stretch.first), second: skipping(upbeat, stretch.second) }
}

fn skipping(ticks: Tick, span: Span) -> Span {
  Span { ..span, start: min(span.start + ticks, span.end) }
}

// Returns each part's signposts in the stretch. If a named pickup begins at one of its edges, those
// on the next downbeat are at that edge too, even in a part that doesn't divide the bar.
pub fn in_stretch(
  first: Side,
  second: Side,
  stretch: Stretch,
  clue: Clue,
) -> (List<Signpost>, List<Signpost>) {
  opening = upbeat_at(first, second, stretch.start())
  closing = upbeat_at(first, second, stretch.end())
  (
    first.between_pickups(clue, stretch.first, opening, closing),
    second.between_pickups(clue, stretch.second, opening, closing),
  )
}

fn Side.between_pickups(
  self,
  clue: Clue,
  span: Span,
  opening: Tick,
  closing: Tick,
) -> List<Signpost> {
  all = match clue {
    :landmark => @landmarks[..]
    :meter_change => @meter_changes[..]
  }

  within(all, Span { ..span, end: span.end + closing }).map(post => {
    upbeat = if post.at == span.start + opening { opening } else { post.upbeat }
    clamped(Signpost { ..post, upbeat }, span)
  })
}
