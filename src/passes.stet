// The rules for a signpost that's typed once, but that a repeat or a jump comes to several times.
import ./anchors { Pair, Signpost, Stretch }
import ./echoes
import ./signposts { Landmarked }

// One player may type a name before a '|:', and the other at the start of that repeat, where it's
// passed each time through. Those returns would be matched with other music, so this drops them, as
// though both had typed it before the sign.
pub fn count_names_alike(edit first: Landmarked, edit second: Landmarked, inner: Stretch) {
  our_outer = first.before_repeats(inner.first)
  their_outer = second.before_repeats(inner.second)
  keys = typed_both_ways(first, their_outer).union(typed_both_ways(second, our_outer))
  if keys.is_empty() { return }

  // A name may be at several places, so see which are the same, without going by how they're typed.
  (our_rest, their_rest) = (without_returns(first, keys), without_returns(second, keys))
  (ours, theirs) = signposts.sides(our_rest, their_rest, inner)
  (our_posts, their_posts) = signposts.in_stretch(ours, theirs, inner, :landmark)
  agreement = echoes.agree(ours, our_posts, theirs, their_posts, inner)
  pairs = after_first_passes(agreement.pairs, our_posts, their_posts)
  drop_returns(edit first, their_outer, pairs)
  drop_returns(edit second, our_outer, pairs.map(pair => pair.swapped()))
}

// Returns the keys of our returns that the other part has before a '|:'.
fn typed_both_ways(ours: Landmarked, their_outer: [Signpost]) -> Set<Text> {
  returns = ours.landmarks.filter(post => post.is_return)
  Set.of(anchors.with_keys_of(returns, their_outer).map(post => post.key))
}

fn without_returns(side: Landmarked, keys: Set<Text>) -> Landmarked {
  kept = side.landmarks.filter(post => not (post.is_return and keys.has(post.key)))
  Landmarked { part: side.part, landmarks: kept }
}

// A landmark keeps its returns if it's paired with one that isn't before a '|:'.
fn drop_returns(edit ours: Landmarked, their_outer: [Signpost], pairs: [Pair]) {
  keys = typed_both_ways(ours, their_outer)
  outer = Set.of(their_outer.map(post => post.origin))
  kept =
    Set.of(pairs.filter(pair => not outer.has(pair.second.origin)).map(pair => pair.first.origin))
  ours.landmarks.retain(
    post => not (post.is_return and keys.has(post.key)) or kept.has(post.origin)
  )
}

// A cut as long as one time through makes a later pass look like the right match. So this drops
// each pair that has one, unless the first pass among the signposts is in a pair that's kept.
pub fn after_first_passes(pairs: [Pair], ours: [Signpost], theirs: [Signpost]) -> List<Pair> {
  var our_firsts = first_passes(ours), their_firsts = first_passes(theirs), kept = List<Pair>()
  for pair in pairs {
    if is_later(pair.first, our_firsts) or is_later(pair.second, their_firsts) { continue }
    _ = our_firsts.swap_remove(pair.first.origin)
    _ = their_firsts.swap_remove(pair.second.origin)
    kept.push(pair)
  }

  kept
}

// Returns when each origin is first passed.
fn first_passes(signposts: [Signpost]) -> Map<Int, Int> {
  var firsts = Map<Int, Int>()
  for post in reverse signposts { firsts[post.origin] = post.at }
  firsts
}

fn is_later(post: Signpost, unmatched: Map<Int, Int>) -> Bool {
  unmatched.get(post.origin) is some(first) and first < post.at
}
