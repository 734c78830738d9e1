// Tells which passes are returns, and drops those that the other part's typing rules out.
// passes.stet says what these words mean.
import ./anchors { Pair, Stretch }
import ./echoes
import ./landmarks { Landmarked }
import ./passes
import ./sides
import ./signposts { Signpost, at_moment, is_among }
import ./timeline { PlayedBar, Span, Tick, Timeline }

// Whether the bar starts a later time through a repeat. If that begins with a pickup, the bar after
// the pickup counts too.
pub fn is_made_at(part: Timeline, bar: PlayedBar) -> Bool {
  repeat = part.repeats_in(bar.span).first() else return false
  start = part.bar_at(repeat.span.start)
  bar.is_heard_before and bar.printed <= start.printed + if start.is_pickup { 1 } else { 0 }
}

// One player may type a name before a '|:', and the other at the start of that repeat, where it's
// passed each time through. Those returns would be matched with other music, so this drops them, as
// though both had typed it before the sign.
pub fn count_names_alike(edit first: Landmarked, edit second: Landmarked, inner: Stretch) {
  our_outer = before_repeats(first, inner.first)
  their_outer = before_repeats(second, inner.second)
  keys = typed_both_ways(first, their_outer).union(typed_both_ways(second, our_outer))
  if keys.is_empty() { return }

  // A name may be at several places, so see which are the same, without going by how they're typed.
  (our_rest, their_rest) = (without_returns(first, keys), without_returns(second, keys))
  (ours, theirs) = sides.of(our_rest, their_rest, inner)
  (our_posts, their_posts) = sides.in_stretch(ours, theirs, inner, :landmark)
  agreement = echoes.agree(ours, our_posts, theirs, their_posts, inner)
  pairs = passes.after_first_passes(agreement.pairs, our_posts, their_posts)
  drop_returns(edit first, their_outer, pairs)
  drop_returns(edit second, our_outer, pairs.map(pair => pair.swapped()))
}

// Returns the keys of our returns that the other part has before a '|:'.
fn typed_both_ways(ours: Landmarked, their_outer: [Signpost]) -> Set<Text> {
  returns = ours.landmarks.filter(post => post.is_return())
  Set.of(signposts.with_keys_of(returns, their_outer).map(post => post.key))
}

fn without_returns(side: Landmarked, keys: Set<Text>) -> Landmarked {
  kept = side.landmarks.filter(post => not (post.is_return() and keys.has(post.key)))
  Landmarked { part: side.part, landmarks: kept }
}

// A landmark keeps its returns if it's paired with one that isn't before a '|:'.
fn drop_returns(edit ours: Landmarked, their_outer: [Signpost], pairs: [Pair]) {
  keys = typed_both_ways(ours, their_outer)
  outer = Set.of(their_outer.map(post => post.origin))
  kept =
    Set.of(pairs.filter(pair => not outer.has(pair.second.origin)).map(pair => pair.first.origin))
  ours.landmarks.retain(
    post => not (post.is_return() and keys.has(post.key)) or kept.has(post.origin)
  )
}

// Returns the landmarks at the start of a repeat that its next time through doesn't pass. Those in
// the opening upbeat, or before `inner`, count as on the first downbeat.
fn before_repeats(side: Landmarked, inner: Span) -> List<Signpost> {
  Landmarked { part, landmarks: passed } = side
  first_downbeat = max(inner.start, downbeat_from(part, 0))
  part.repeats.flat_map(repeat => {
    start = downbeat_from(part, repeat.span.start)
    again = downbeat_from(part, repeat.bodies[1].start)
    at_start = if start <= first_downbeat {
      passed[..passed.partition_point(post => post.at <= start)]
    } else {
      at_moment(passed, start)
    }

    at_start.filter(post => not is_among(passed, post.key, again))
  })
}

fn downbeat_from(part: Timeline, barline: Tick) -> Tick {
  bar = part.bar_at(barline)
  if bar.is_pickup { bar.span.end } else { barline }
}
