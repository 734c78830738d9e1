// Finds a part's repeat signs, and has every rule about when two parts' signs match.
import ./anchors { Anchor, Pair, Stretch }
import ./sides { Side }
import ./signposts { Signpost }
import ./timeline { PlayedBar, Repeat, Span, Tick, Timeline }

const repeat_end = "end"

pub fn of(part: Timeline) -> List<Signpost> {
  var signs = List<Signpost>()
  for origin, repeat in part.repeats {
    for index, body in repeat.bodies {
      signs.push(Signpost { key: "pass {index}", at: body.start, origin })
    }

    signs.push(Signpost { key: repeat_end, at: repeat.span.end, origin })
  }

  signs
}

// Divides a stretch that has a cut at its repeat signs. Repeats have no names, and either edition
// may write one out. So they're only taken to be the same ones if:
// - both parts have equally many;
// - none of them may be in a section that the other part lacks;
// - their signs are on the same side of any pickup;
// - and matching them needs no cut in the longer part.
//
// `matched` is the last place, up to the stretch's start, where the parts are known to be together.
pub fn split(first: Side, second: Side, stretch: Stretch, matched: Anchor) -> List<Stretch>? {
  // A part that doesn't divide the bar may have the stretch's pickup at the end of an earlier
  // repeat.
  body = sides.from_downbeat(first, second, stretch)
  our_repeats = first.part.repeats_in(body.first)
  their_repeats = second.part.repeats_in(body.second)
  if our_repeats.size != their_repeats.size { return none }

  (ours, theirs) = sides.in_stretch(first, second, stretch, :landmark)
  if repeats_after_own_landmark(our_repeats, ours, theirs, matched.first)
      or repeats_after_own_landmark(their_repeats, theirs, ours, matched.second) {
    return none
  }

  upbeat = sides.upbeat_at(first, second, stretch.start())
  our_signs = signs_in(first, stretch.first, upbeat)
  their_signs = signs_in(second, stretch.second, upbeat)
  signs = anchors.agree(our_signs, their_signs, stretch).pairs
  if are_across_a_pickup(first.part, ours, second.part, theirs, signs) { return none }

  pieces = stretch.split_at(signs.map(pair => pair.downbeats()))
  is_one_way = pieces.sum(piece => piece.difference()) == stretch.difference()
  if pieces.size > 1 and is_one_way { pieces } else { none }
}

// Whether one of our repeats begins at or after a landmark of ours that isn't among theirs. One at
// `matched` doesn't count, since the parts are known to be together there.
fn repeats_after_own_landmark(
  repeats: [Repeat],
  ours: [Signpost],
  theirs: [Signpost],
  matched: Tick,
) -> Bool {
  last_repeat = repeats.last() else return false
  their_keys = Set.of(theirs.map(landmark => landmark.key))
  ours.any(landmark => {
    matched < landmark.start() <= last_repeat.span.start and not their_keys.has(landmark.key)
  })
}

// A repeat sign says just where the player turns back, so it doesn't move with a named pickup as
// other signposts do. This leaves out the end of an earlier repeat, in the span's opening `upbeat`.
fn signs_in(side: Side, span: Span, upbeat: Tick) -> List<Signpost> {
  signposts.within(side.repeat_signs, span)
    .filter(sign => sign.key != repeat_end or sign.at >= span.start + upbeat)
}

// Whether any two of the repeat signs are on opposite sides of a pickup, so that matching them
// would put the parts out of step. `ours` and `theirs` are the landmarks of their stretch.
fn are_across_a_pickup(
  first: Timeline,
  ours: [Signpost],
  second: Timeline,
  theirs: [Signpost],
  signs: [Pair],
) -> Bool {
  (our_named, their_named) = (pickup_ends(ours), pickup_ends(theirs))
  for pair in signs {
    their_ticks = meetings(second, pair.second)
    for nth, tick in meetings(first, pair.first) {
      our_sign = Barline(first, tick, our_named)
      their_sign = Barline(second, their_ticks[nth], their_named)
      if our_sign.is_before(their_sign) or their_sign.is_before(our_sign) { return true }
    }
  }

  false
}

// Returns when the player meets the sign that a signpost stands for. They come to a '|:' both from
// the music before it and from the end of a pass.
fn meetings(part: Timeline, sign: Signpost) -> List<Tick> {
  Repeat { span, bodies, .. } = part.repeats[sign.origin]
  if sign.key == repeat_end { [span.end] } else { [span.start, bodies[1].start] }
}

fn pickup_ends(landmarks: [Signpost]) -> Set<Int> {
  named = landmarks.filter(landmark => landmark.upbeat > 0)
  Set.of(named.map(landmark => landmark.start()) + named.map(landmark => landmark.at))
}

// What's played on either side of a repeat sign.
data Barline {
  unfilled: Int,  // the ticks by which the bar before it stops short
  upbeat: Int,    // the ticks from it to a downbeat
  ends_pickup: Bool,
  starts_pickup: Bool,
  is_named: Bool,  // One of those pickups has a landmark.
}

fn Barline.new(part: Timeline, tick: Tick, named: Set<Int>) -> Barline {
  before = part.bars.get(part.index_at(tick) - 1)
  next = part.bar_at(min(tick, part.span().end - 1))
  Barline {
    unfilled: before.map(bar => to_downbeat(bar, tick)) else 0,
    upbeat: to_downbeat(next, tick),
    ends_pickup: before?.is_pickup == true,
    starts_pickup: next.is_pickup and next.span.start == tick,
    is_named: named.has(tick),
  }
}

fn to_downbeat(bar: PlayedBar, tick: Tick) -> Int { (-bar.position(tick)).floor_mod(bar.full_size) }

// Whether this sign is before a pickup that the other is after. The other part may have those beats
// in a bar that it doesn't divide. If neither that nor a name shows them, it just lacks them.
fn Barline.is_before(self, other: Barline) -> Bool {
  is_in_both = @starts_pickup and (other.ends_pickup or other.unfilled != @unfilled)
  @upbeat > other.upbeat and (is_in_both or @is_named or other.is_named)
}
