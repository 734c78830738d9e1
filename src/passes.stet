// The rules for a signpost that's typed once, but that a repeat or a jump comes to several times.
import ./anchors { Agreement, Pair, Score, Signpost, Stretch }
import ./signposts { Echo, Landmarked, Side }
import ./timeline { Span, Tick, Timeline }

// One player may type a name before a '|:', and the other at the start of that repeat, where it's
// passed each time through. Those returns would be matched with other music, so this drops them, as
// though both had typed it before the sign.
pub fn count_names_alike(edit first: Landmarked, edit second: Landmarked, inner: Stretch) {
  our_outer = first.before_repeats(inner.first)
  their_outer = second.before_repeats(inner.second)
  keys = typed_both_ways(first, their_outer).union(typed_both_ways(second, our_outer))
  if keys.is_empty() { return }

  // A name may be at several places, so see which are the same, without going by how they're typed.
  (our_rest, their_rest) = (without_returns(first, keys), without_returns(second, keys))
  (ours, theirs) = signposts.sides(our_rest, their_rest, inner)
  (our_posts, their_posts) = signposts.in_stretch(ours, theirs, inner, :landmark)
  agreement = agree_on_landmarks(ours, our_posts, theirs, their_posts, inner)
  pairs = after_first_passes(agreement.pairs, our_posts, their_posts)
  drop_returns(edit first, their_outer, pairs)
  drop_returns(edit second, our_outer, pairs.map(pair => pair.swapped()))
}

// Returns the keys of our returns that the other part has before a '|:'.
fn typed_both_ways(ours: Landmarked, their_outer: [Signpost]) -> Set<Text> {
  returns = ours.landmarks.filter(post => post.is_return)
  Set.of(anchors.with_keys_of(returns, their_outer).map(post => post.key))
}

fn without_returns(side: Landmarked, keys: Set<Text>) -> Landmarked {
  kept = side.landmarks.filter(post => not (post.is_return and keys.has(post.key)))
  Landmarked { part: side.part, landmarks: kept }
}

// A landmark keeps its returns if it's paired with one that isn't before a '|:'.
fn drop_returns(edit ours: Landmarked, their_outer: [Signpost], pairs: [Pair]) {
  keys = typed_both_ways(ours, their_outer)
  outer = Set.of(their_outer.map(post => post.origin))
  kept =
    Set.of(pairs.filter(pair => not outer.has(pair.second.origin)).map(pair => pair.first.origin))
  ours.landmarks.retain(
    post => not (post.is_return and keys.has(post.key)) or kept.has(post.origin)
  )
}

// A cut as long as one time through makes a later pass look like the right match. So this drops
// each pair that has one, unless the first pass among the signposts is in a pair that's kept.
pub fn after_first_passes(pairs: [Pair], ours: [Signpost], theirs: [Signpost]) -> List<Pair> {
  var our_firsts = first_passes(ours), their_firsts = first_passes(theirs), kept = List<Pair>()
  for pair in pairs {
    if is_later(pair.first, our_firsts) or is_later(pair.second, their_firsts) { continue }
    _ = our_firsts.swap_remove(pair.first.origin)
    _ = their_firsts.swap_remove(pair.second.origin)
    kept.push(pair)
  }

  kept
}

// Returns when each origin is first passed.
fn first_passes(signposts: [Signpost]) -> Map<Int, Int> {
  var firsts = Map<Int, Int>()
  for post in reverse signposts { firsts[post.origin] = post.at }
  firsts
}

fn is_later(post: Signpost, unmatched: Map<Int, Int>) -> Bool {
  unmatched.get(post.origin) is some(first) and first < post.at
}

// Matches the stretch's landmarks, which are `ours` and `theirs`. A part that writes out a repeat
// may retype one that the other passes only once, and that mustn't be taken for the next section's.
pub fn agree_on_landmarks(
  first: Side,
  ours: [Signpost],
  second: Side,
  theirs: [Signpost],
  stretch: Stretch,
) -> Agreement {
  plain = anchors.agree(ours, theirs, stretch)
  if plain.score.cuts == 0 { return plain }

  // Its pairs may be wrong, so first go by the stretch's edges alone.
  var best = plain
  for hints in [plain.pairs[..0], plain.pairs[..]] {
    our_leads = Map.of(hints, pair => (pair.first.at, pair.downbeats().lead()))
    their_leads = Map.of(hints, pair => (pair.second.at, -pair.downbeats().lead()))
    our_echoes = retyped(first, second, stretch, our_leads)
    their_echoes = retyped(second, first, stretch.swapped(), their_leads)
    if our_echoes.is_empty() and their_echoes.is_empty() { continue }
    again = agree_with_echoes(merged(our_echoes, ours), merged(their_echoes, theirs), stretch)
    if corrects(again, best) { best = again }
  }

  // Those echoes had to look like a repeat that's written out in full. Any others count too, if
  // they put every landmark in step.
  first_match = plain.pairs.first_items(1).map(pair => pair.downbeats().lead())
  for lead in Set.of([stretch.start().lead(), stretch.end().lead()] + first_match) {
    again = in_step(first, ours, second, theirs, stretch, lead) else continue
    if again.score.cuts < best.score.cuts and corrects(again, best) { best = again }
  }

  // Echoes mustn't make one reading of the outer bars seem to match more landmarks than another.
  Agreement { ..best, score: Score { ..best.score, matches: plain.score.matches } }
}

// Returns the echoes of a landmark that the other part has both there and where it's typed. It
// looks at the leads of the stretch's edges, of the last one that it found, and of the landmark's
// own match, which `leads` has by its tick.
fn retyped(side: Side, other: Side, stretch: Stretch, leads: Map<Int, Int>) -> List<Signpost> {
  var found = List<Echo>(), last = stretch.start().lead()
  for echo in echoes_in(side, other, stretch) {
    Echo { post, typed_at } = echo
    likely = [stretch.start().lead(), stretch.end().lead(), last, leads.get(typed_at) else last]
    last = likely.first_where(lead => {
      [typed_at, post.at].all(at => other.signposts.has_landmark_at(post.key, at - lead))
        and may_repeat(other.part, typed_at - lead, post.at - lead)
    }) else continue

    found.push(echo)
  }

  as_signposts(found, stretch.first)
}

// Matches the landmarks with the help of echoes, if that accounts for all whose names both parts
// use, at this one lead.
fn in_step(
  first: Side,
  ours: [Signpost],
  second: Side,
  theirs: [Signpost],
  stretch: Stretch,
  lead: Int,
) -> Agreement? {
  our_echoes = facing_landmarks(first, second, stretch, lead)
  their_echoes = facing_landmarks(second, first, stretch.swapped(), -lead)
  if our_echoes.is_empty() and their_echoes.is_empty() { return none }

  (our_posts, their_posts) = (merged(our_echoes, ours), merged(their_echoes, theirs))
  our_moments = anchors.with_keys_of(our_posts, their_posts).map(post => (post.key, post.at - lead))
  their_moments = anchors.with_keys_of(their_posts, our_posts).map(post => (post.key, post.at))
  if Set.of(our_moments) != Set.of(their_moments) { return none }
  agree_with_echoes(our_posts, their_posts, stretch)
}

// Returns the echoes where the other part has that landmark, at this lead.
fn facing_landmarks(side: Side, other: Side, stretch: Stretch, lead: Int) -> List<Signpost> {
  found = echoes_in(side, other, stretch)
    .filter(echo => other.signposts.has_landmark_at(echo.post.key, echo.post.at - lead))
  as_signposts(found, stretch.first)
}

fn echoes_in(side: Side, other: Side, stretch: Stretch) -> List<Echo> {
  end = stretch.first.end + signposts.upbeat_at(side, other, stretch.end())
  side.signposts.echoes_in(Span { ..stretch.first, end })
}

// Two landmarks with one name may have the same echo.
fn as_signposts(echoes: [Echo], span: Span) -> List<Signpost> {
  var found = List<Signpost>(), seen = Set<(Text, Int)>()
  for Echo { post, .. } in echoes {
    if seen.add((post.key, post.at)) { found.push(signposts.clamped(post, span)) }
  }

  found
}

// Whether the two ticks may be on different times through one repeat. They aren't if a jump leads
// to `again`, or if a repeat of the part's own ends between them.
fn may_repeat(part: Timeline, typed: Tick, again: Tick) -> Bool {
  bar = part.bars.get(part.index_at(again)) else return false
  span = Span { start: min(typed, again), end: max(typed, again) }
  repeat = part.repeats_in(span).first() else return not bar.is_heard_before
  repeat.span.end > span.end
}

fn merged(echoes: [Signpost], landmarks: [Signpost]) -> List<Signpost> {
  (echoes + landmarks).sorted_by(post => post.at)
}

// An echo may share its barline with a landmark that's passed there.
fn agree_with_echoes(
  take ours: List<Signpost>,
  take theirs: List<Signpost>,
  stretch: Stretch,
) -> Agreement {
  signposts.put_in_one_order(edit ours, edit theirs)
  anchors.agree(ours, theirs, stretch)
}

// Echoes are only there to put other matches right. They never add a cut, or narrow one down alone.
fn corrects(again: Agreement, before: Agreement) -> Bool {
  if not again.score.beats(before.score) or again.score.cuts > before.score.cuts { return false }
  kept = Set.of(again.pairs)
  again.score.cuts < before.score.cuts or before.pairs.any(pair => not kept.has(pair))
}
