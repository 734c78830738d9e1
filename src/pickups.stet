// Divides a stretch at its matched signposts, so that a named section begins with its pickup.
import ./anchors { Anchor, Pair, Stretch, between }
import ./cuts
import ./sides { Side }
import ./timeline { PlayedBar }

// The pairs have to be within the stretch, and in order.
pub fn split(first: Side, second: Side, stretch: Stretch, pairs: [Pair]) -> List<Stretch> {
  var starts = List<Anchor>(), lead = stretch.start().lead()
  for pair in pairs {
    starts.push(section_start(first, second, pair, starts.last() else stretch.start(), lead))
    lead = pair.downbeats().lead()
  }

  pieces = stretch.split_at(starts)
  if pieces.size > 1 { return pieces }

  // The stretch is one section, but its downbeats still correspond. They set its pickup apart if
  // the parts differ in that pickup's length or meter, or if one has nothing after it.
  for pair in pairs {
    if pair.first.upbeat == 0 and pair.second.upbeat == 0 { continue }
    downbeats = pair.downbeats()
    is_apart = between(downbeats, stretch.end()).is_one_sided()
      or not sides.share_a_meter(first, stretch.first.start, second, stretch.second.start)
    shared = if is_apart { 0 } else { pair.shared_upbeat() }
    at_pickup = stretch.split_at([earlier_by(shared, downbeats)])
    if at_pickup.size > 1 { return at_pickup }
  }

  pieces
}

// `previous` is where the section before it starts, and `lead` is the lead at that one's downbeat.
fn section_start(first: Side, second: Side, pair: Pair, previous: Anchor, lead: Int) -> Anchor {
  typed = Anchor {
    first: max(pair.first.start(), previous.first),
    second: max(pair.second.start(), previous.second),
  }

  if not pair.has_unequal_upbeats() or typed.lead() == lead { return typed }

  // One part shows a pickup that the other may have in a bar that it doesn't divide.
  upbeat = max(pair.first.upbeat, pair.second.upbeat)
  before = between(previous, pair.downbeats())
  room = min(before.first.size(), before.second.size())
  if before.end().lead() == lead { return earlier_by(min(upbeat, room), before.end()) }
  if room < upbeat { return typed }

  // There's a cut before it, so the bars that lead up to it needn't be the same one.
  shared = earlier_by(pair.shared_upbeat(), before.end())
  if cuts.may_end(first, second, between(previous, shared)) { return shared }
  (ours, theirs) = (first.part.bar_at(pair.first.at - 1), second.part.bar_at(pair.second.at - 1))
  if not ends_with(ours, upbeat) or not ends_with(theirs, upbeat) { return typed }
  if ours.full_size == theirs.full_size { earlier_by(upbeat, before.end()) } else { shared }
}

// Whether the bar has the beats of such a pickup.
fn ends_with(bar: PlayedBar, upbeat: Int) -> Bool {
  bar.span.size() >= upbeat and bar.end_position() >= bar.full_size
}

fn earlier_by(ticks: Int, anchor: Anchor) -> Anchor {
  Anchor { first: anchor.first - ticks, second: anchor.second - ticks }
}
