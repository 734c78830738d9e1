// When the player comes to each landmark. A repeat or a jump may lead to one several times, and
// these words tell the ways apart:
//
// - A *pass* is any time that the player goes through a landmark where it's typed. `|: "A" bar :|`
//   has two passes of "A", and `"A" |: bar :|` has one. A change of meter has passes too.
// - A *landing* is a pass of a landmark that's typed just before the player is sent back, as in
//   `"A" da-capo`. It's marked at the bar where they land, though it isn't printed there.
// - A *return* is a pass at the start of a repeat, on a later time through, like the second in
//   `|: "A" bar :|`. The other player may have typed that name before '|:', so returns.stet may
//   drop it.
// - An *echo* isn't a pass. The player is back at a landmark's place without going through it, as
//   on the second time through `"A" |: bar :|`. A part that writes that out may retype the name
//   there, so echoes.stet may add it to the passes.
import ./anchors { Pair }
import ./landmarks { landmark_key }
import ./returns
import ./signposts { Arrival, Signpost, with_pickup }
import ./timeline { Tick, Timeline }

// Returns each pass of each landmark, in playing order.
pub fn of(part: Timeline) -> List<Signpost> {
  strays = pickups_that_lead_elsewhere(part)
  var found = List<Signpost>(), origins = Map<(Size, Bool, Text), Int>()
  for index, bar in part.bars {
    for nth, name in bar.landmarks {
      is_landing = nth < bar.landings
      if strays.has(index) and not is_landing { continue }
      key = landmark_key(name)
      typed_at = if is_landing { part.bars[index - 1].printed } else { bar.printed }
      origin: Int = origins.get_or_insert((typed_at, is_landing, key), origins.size)
      is_return = not is_landing and returns.is_made_at(part, bar)
      arrival: Arrival = if is_return { :returned } else { :passed }
      found.push(Signpost { ..with_pickup(part, index, key), origin, arrival })
    }
  }

  for nth, name in part.final_landmarks {
    post = with_pickup(part, part.bars.size, landmark_key(name))
    found.push(Signpost { ..post, origin: origins.size + nth })
  }

  found
}

// A name before a pickup marks the downbeat that it would mark if it were typed after it. Returns
// the indexes of the named pickups from which the player goes to some other bar.
fn pickups_that_lead_elsewhere(part: Timeline) -> Set<Int> {
  var turns = Set<Tick>()
  for repeat in part.repeats {
    for pass in 1..repeat.bodies.size {
      turn = repeat.bodies[pass].start
      if repeat.bodies[pass - 1].end == turn { turns.add(turn) }
    }
  }

  var found = Set<Int>(), leads_to = Map<Size, Size?>()
  for index, bar in part.bars {
    if index == 0 or not bar.is_pickup or bar.landmarks.is_empty() { continue }
    next = part.bars.get(index + 1)?.printed
    if turns.has(bar.span.end) or leads_to.get_or_insert(bar.printed, next) != next {
      found.add(index)
    }
  }

  found
}

// A cut as long as one time through makes a later pass look like the right match. So this drops
// each pair that has one, unless the first pass among the signposts is in a pair that's kept.
pub fn after_first_passes(pairs: [Pair], ours: [Signpost], theirs: [Signpost]) -> List<Pair> {
  var our_firsts = first_passes(ours), their_firsts = first_passes(theirs), kept = List<Pair>()
  for pair in pairs {
    if is_later(pair.first, our_firsts) or is_later(pair.second, their_firsts) { continue }
    _ = our_firsts.swap_remove(pair.first.origin)
    _ = their_firsts.swap_remove(pair.second.origin)
    kept.push(pair)
  }

  kept
}

// Returns when each origin is first passed.
fn first_passes(signposts: [Signpost]) -> Map<Int, Int> {
  var firsts = Map<Int, Int>()
  for post in reverse signposts { firsts[post.origin] = post.at }
  firsts
}

fn is_later(post: Signpost, unmatched: Map<Int, Int>) -> Bool {
  unmatched.get(post.origin) is some(first) and first < post.at
}
