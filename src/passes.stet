// The rules for a signpost that's typed once, but that a repeat or a jump comes to several times.
import ./anchors { Pair, Signpost }

// A cut as long as one time through makes a later pass look like the right match. So this drops
// each pair that has one, unless the first pass among the signposts is in a pair that's kept.
pub fn after_first_passes(pairs: [Pair], ours: [Signpost], theirs: [Signpost]) -> List<Pair> {
  var our_firsts = first_passes(ours), their_firsts = first_passes(theirs), kept = List<Pair>()
  for pair in pairs {
    if is_later(pair.first, our_firsts) or is_later(pair.second, their_firsts) { continue }
    _ = our_firsts.swap_remove(pair.first.origin)
    _ = their_firsts.swap_remove(pair.second.origin)
    kept.push(pair)
  }

  kept
}

// Returns when each origin is first passed.
fn first_passes(signposts: [Signpost]) -> Map<Int, Int> {
  var firsts = Map<Int, Int>()
  for post in reverse signposts { firsts[post.origin] = post.at }
  firsts
}

fn is_later(post: Signpost, unmatched: Map<Int, Int>) -> Bool {
  unmatched.get(post.origin) is some(first) and first < post.at
}
