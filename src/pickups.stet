// Divides a stretch at its matched signposts, so that a named section begins with its pickup, and
// tells which repeat signs a pickup keeps apart.
import ./anchors { Anchor, Pair, Signpost, Stretch, between }
import ./cuts
import ./signposts { Side }
import ./timeline { PlayedBar, Tick, Timeline }

// The pairs have to be within the stretch, and in order.
pub fn split(first: Side, second: Side, stretch: Stretch, pairs: [Pair]) -> List<Stretch> {
  var starts = List<Anchor>(), lead = stretch.start().lead()
  for pair in pairs {
    starts.push(section_start(first, second, pair, starts.last() else stretch.start(), lead))
    lead = pair.downbeats().lead()
  }

  pieces = stretch.split_at(starts)
  if pieces.size > 1 { return pieces }

  // The stretch is one section, but its downbeats still correspond. They set its pickup apart if
  // the parts differ in that pickup's length or meter, or if one has nothing after it.
  for pair in pairs {
    if pair.first.upbeat == 0 and pair.second.upbeat == 0 { continue }
    downbeats = pair.downbeats()
    is_apart = between(downbeats, stretch.end()).is_one_sided()
      or not signposts.share_a_meter(first, stretch.first.start, second, stretch.second.start)
    shared = if is_apart { 0 } else { pair.shared_upbeat() }
    at_pickup = stretch.split_at([earlier_by(shared, downbeats)])
    if at_pickup.size > 1 { return at_pickup }
  }

  pieces
}

// `previous` is where the section before it starts, and `lead` is the lead at that one's downbeat.
fn section_start(first: Side, second: Side, pair: Pair, previous: Anchor, lead: Int) -> Anchor {
  typed = Anchor {
    first: max(pair.first.start(), previous.first),
    second: max(pair.second.start(), previous.second),
  }

  if not pair.has_unequal_upbeats() or typed.lead() == lead { return typed }

  // One part shows a pickup that the other may have in a bar that it doesn't divide.
  upbeat = max(pair.first.upbeat, pair.second.upbeat)
  before = between(previous, pair.downbeats())
  room = min(before.first.size(), before.second.size())
  if before.end().lead() == lead { return earlier_by(min(upbeat, room), before.end()) }
  if room < upbeat { return typed }

  // There's a cut before it, so the bars that lead up to it needn't be the same one.
  shared = earlier_by(pair.shared_upbeat(), before.end())
  if cuts.may_end(first, second, between(previous, shared)) { return shared }
  (ours, theirs) = (first.part.bar_at(pair.first.at - 1), second.part.bar_at(pair.second.at - 1))
  if not ends_with(ours, upbeat) or not ends_with(theirs, upbeat) { return typed }
  if ours.full_size == theirs.full_size { earlier_by(upbeat, before.end()) } else { shared }
}

// Whether the bar has the beats of such a pickup.
fn ends_with(bar: PlayedBar, upbeat: Int) -> Bool {
  bar.span.size() >= upbeat and bar.end_position() >= bar.full_size
}

fn earlier_by(ticks: Int, anchor: Anchor) -> Anchor {
  Anchor { first: anchor.first - ticks, second: anchor.second - ticks }
}

// Whether any two of the repeat signs are on opposite sides of a pickup, so that matching them
// would put the parts out of step. `ours` and `theirs` are the landmarks of their stretch.
pub fn keep_apart(
  first: Timeline,
  ours: [Signpost],
  second: Timeline,
  theirs: [Signpost],
  signs: [Pair],
) -> Bool {
  (our_named, their_named) = (pickup_ends(ours), pickup_ends(theirs))
  for pair in signs {
    their_ticks = signposts.meetings(second, pair.second)
    for nth, tick in signposts.meetings(first, pair.first) {
      our_sign = Barline(first, tick, our_named)
      their_sign = Barline(second, their_ticks[nth], their_named)
      if our_sign.is_before(their_sign) or their_sign.is_before(our_sign) { return true }
    }
  }

  false
}

fn pickup_ends(landmarks: [Signpost]) -> Set<Int> {
  named = landmarks.filter(landmark => landmark.upbeat > 0)
  Set.of(named.map(landmark => landmark.start()) + named.map(landmark => landmark.at))
}

// What's played on either side of a repeat sign.
data Barline {
  unfilled: Int,  // the ticks by which the bar before it stops short
  upbeat: Int,    // the ticks from it to a downbeat
  ends_pickup: Bool,
  starts_pickup: Bool,
  is_named: Bool,  // One of those pickups has a landmark.
}

fn Barline.new(part: Timeline, tick: Tick, named: Set<Int>) -> Barline {
  before = part.bars.get(part.index_at(tick) - 1)
  next = part.bar_at(min(tick, part.span().end - 1))
  Barline {
    unfilled: before.map(bar => to_downbeat(bar, tick)) else 0,
    upbeat: to_downbeat(next, tick),
    ends_pickup: before?.is_pickup == true,
    starts_pickup: next.is_pickup and next.span.start == tick,
    is_named: named.has(tick),
  }
}

fn to_downbeat(bar: PlayedBar, tick: Tick) -> Int { (-bar.position(tick)).floor_mod(bar.full_size) }

// Whether this sign is before a pickup that the other is after. The other part may have those beats
// in a bar that it doesn't divide. If neither that nor a name shows them, it just lacks them.
fn Barline.is_before(self, other: Barline) -> Bool {
  is_in_both = @starts_pickup and (other.ends_pickup or other.unfilled != @unfilled)
  @upbeat > other.upbeat and (is_in_both or @is_named or other.is_named)
}
