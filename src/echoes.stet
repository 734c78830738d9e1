// Finds a part's echoes, and matches landmarks with their help. A part that writes out a repeat may
// retype a landmark that the other passes only once, and that mustn't be taken for the next
// section's. passes.stet says what these words mean.
import ./anchors { Agreement, Pair, Score, Stretch }
import ./landmarks { landmark_key, put_in_one_order }
import ./sides { Side }
import ./signposts { Signpost, at_moment, is_among, with_pickup }
import ./timeline { Repeat, Span, Tick, Timeline }

// `typed_at` is where its landmark is first passed.
pub data Echo { post: Signpost, typed_at: Int }

// Returns them in playing order, given the part's passes.
pub fn of(part: Timeline, passed: [Signpost]) -> List<Echo> {
  var by_bar = Map<Size, List<Signpost>>(), origins = Set<Int>()
  for post in passed {
    if not origins.add(post.origin) { continue }
    for bar in bars_marked(part, post) { by_bar.get_or_insert(bar, []).push(post) }
  }

  var found = List<Echo>()
  for index, bar in part.bars {
    if not bar.is_heard_before and not bar.is_pickup { continue }
    marks = by_bar.get(bar.printed) else continue
    for typed in marks {
      Signpost { at, upbeat, .. } = with_pickup(part, index, typed.key)
      if index == 0 or is_among(passed, typed.key, at) { continue }
      found.push(Echo {
        post: Signpost { ..typed, at, upbeat, arrival: :echoed },
        typed_at: typed.at,
      })
    }
  }

  for repeat in part.repeats {
    for name in repeat.last_landmarks {
      found.append(at_end_of(part, repeat, landmark_key(name), passed))
    }
  }

  found.sort_by_int(echo => echo.post.at)
  found
}

// The player comes to the end of a repeat's body each time through, but only passes a landmark
// there on the way to the bar that's printed next.
fn at_end_of(part: Timeline, repeat: Repeat, key: Str, passed: [Signpost]) -> List<Echo> {
  ends = repeat.bodies.map(body => with_pickup(part, part.index_at(body.end), key))
  typed = ends
      .filter_map(end => at_moment(passed, end.at).first_where(post => post.key == key))
      .first()
    else return []
  ends.filter(end => not is_among(passed, key, end.at)).map(end => Echo {
    post: Signpost { ..typed, at: end.at, upbeat: end.upbeat, arrival: :echoed },
    typed_at: typed.at,
  })
}

// Returns the printed pickup and downbeat that a landmark stands beside, given its first pass. If
// it's typed before a jump, that leaves out the bar where the player lands.
fn bars_marked(part: Timeline, post: Signpost) -> List<Size> {
  index = if post.at == 0 and part.bars[0].is_pickup { 1 } else { part.index_at(post.at) }
  var marked = List<Size>()
  if part.bars.get(index) is some(bar) and not bar.is_heard_before { marked.push(bar.printed) }
  if part.bars.get(index - 1) is some(pickup) and pickup.is_pickup {
    if not pickup.is_heard_before or not marked.is_empty() { marked.push(pickup.printed) }
  }

  marked
}

// A stretch, with the landmarks that each part passes in it.
data Search {
  first: read Side,
  ours: [Signpost],
  second: read Side,
  theirs: [Signpost],
  stretch: Stretch,
}

// Matches the stretch's landmarks, which are `ours` and `theirs`. If their passes alone leave a
// cut, it makes three attempts to correct that with echoes, each less cautious than the last.
pub fn agree(
  first: Side,
  ours: [Signpost],
  second: Side,
  theirs: [Signpost],
  stretch: Stretch,
) -> Agreement {
  plain = anchors.agree(ours, theirs, stretch)
  if plain.score.cuts == 0 { return plain }

  // The plain pairs may be wrong, so the first attempt goes by the stretch's edges alone.
  search = Search { first, ours, second, theirs, stretch }
  var best = copy plain
  search.try_retyped(edit best, hints: [])
  search.try_retyped(edit best, hints: plain.pairs)
  search.try_any_in_step(edit best, hints: plain.pairs.first_items(1))

  // Echoes mustn't make one reading of the outer bars seem to match more landmarks than another.
  Agreement { ..best, score: Score { ..best.score, matches: plain.score.matches } }
}

// Tries the echoes that face a repeat which is written out in full. The `hints` are matches that
// say where else to look for it.
fn Search.try_retyped(self, edit best: Agreement, hints: [Pair]) {
  our_leads = Map.of(hints, pair => (pair.first.at, pair.downbeats().lead()))
  their_leads = Map.of(hints, pair => (pair.second.at, -pair.downbeats().lead()))
  our_echoes = retyped(@first, @second, @stretch, our_leads)
  their_echoes = retyped(@second, @first, @stretch.swapped(), their_leads)
  if our_echoes.is_empty() and their_echoes.is_empty() { return }
  again = agree_with_echoes(merged(our_echoes, @ours), merged(their_echoes, @theirs), @stretch)
  if corrects(again, best) { best = again }
}

// Tries any echoes at all, so long as they save a cut and put every landmark in step with an edge
// of the stretch, or with one of the `hints`.
fn Search.try_any_in_step(self, edit best: Agreement, hints: [Pair]) {
  edge_leads = [@stretch.start().lead(), @stretch.end().lead()]
  for lead in Set.of(edge_leads + hints.map(pair => pair.downbeats().lead())) {
    again = @in_step(lead) else continue
    if again.score.cuts < best.score.cuts and corrects(again, best) { best = again }
  }
}

// Matches the landmarks with the help of echoes, if that accounts for all whose names both parts
// use, at this one lead.
fn Search.in_step(self, lead: Int) -> Agreement? {
  our_echoes = facing_landmarks(@first, @second, @stretch, lead)
  their_echoes = facing_landmarks(@second, @first, @stretch.swapped(), -lead)
  if our_echoes.is_empty() and their_echoes.is_empty() { return none }

  (our_posts, their_posts) = (merged(our_echoes, @ours), merged(their_echoes, @theirs))
  our_moments =
    signposts.with_keys_of(our_posts, their_posts).map(post => (post.key, post.at - lead))
  their_moments = signposts.with_keys_of(their_posts, our_posts).map(post => (post.key, post.at))
  if Set.of(our_moments) != Set.of(their_moments) { return none }
  agree_with_echoes(our_posts, their_posts, @stretch)
}

// Returns the echoes of a landmark that the other part has both there and where it's typed. It
// looks at the leads of the stretch's edges, of the last one that it found, and of the landmark's
// own match, which `leads` has by its tick.
fn retyped(side: Side, other: Side, stretch: Stretch, leads: Map<Int, Int>) -> List<Signpost> {
  var found = List<Echo>(), last = stretch.start().lead()
  for echo in in_stretch(side, other, stretch) {
    Echo { post, typed_at } = echo
    likely = [stretch.start().lead(), stretch.end().lead(), last, leads.get(typed_at) else last]
    last = likely.first_where(lead => {
      [typed_at, post.at].all(at => other.has_landmark_at(post.key, at - lead))
        and may_repeat(other.part, typed_at - lead, post.at - lead)
    }) else continue

    found.push(echo)
  }

  as_signposts(found, stretch.first)
}

// Returns the echoes where the other part has that landmark, at this lead.
fn facing_landmarks(side: Side, other: Side, stretch: Stretch, lead: Int) -> List<Signpost> {
  found = in_stretch(side, other, stretch)
    .filter(echo => other.has_landmark_at(echo.post.key, echo.post.at - lead))
  as_signposts(found, stretch.first)
}

// Includes those on the downbeat after a named pickup that begins where the stretch ends.
fn in_stretch(side: Side, other: Side, stretch: Stretch) -> [Echo] {
  all = side.echoes[..]
  end = stretch.first.end + sides.upbeat_at(side, other, stretch.end())
  later = all[all.partition_point(echo => echo.post.at < stretch.first.start)..]
  later[..later.partition_point(echo => echo.post.at <= end)]
}

// Two landmarks with one name may have the same echo.
fn as_signposts(echoes: [Echo], span: Span) -> List<Signpost> {
  var found = List<Signpost>(), seen = Set<(Text, Int)>()
  for Echo { post, .. } in echoes {
    if seen.add((post.key, post.at)) { found.push(signposts.clamped(post, span)) }
  }

  found
}

// Whether the two ticks may be on different times through one repeat. They aren't if a jump leads
// to `again`, or if a repeat of the part's own ends between them.
fn may_repeat(part: Timeline, typed: Tick, again: Tick) -> Bool {
  bar = part.bars.get(part.index_at(again)) else return false
  span = Span { start: min(typed, again), end: max(typed, again) }
  repeat = part.repeats_in(span).first() else return not bar.is_heard_before
  repeat.span.end > span.end
}

fn merged(echoes: [Signpost], passed: [Signpost]) -> List<Signpost> {
  (echoes + passed).sorted_by(post => post.at)
}

// An echo may share its barline with a landmark that's passed there.
fn agree_with_echoes(
  take ours: List<Signpost>,
  take theirs: List<Signpost>,
  stretch: Stretch,
) -> Agreement {
  put_in_one_order(edit ours, edit theirs)
  anchors.agree(ours, theirs, stretch)
}

// Echoes are only there to put other matches right. They never add a cut, or narrow one down alone.
// A match that goes from a pass to an echo has changed, even if both count as at the stretch's end.
fn corrects(again: Agreement, before: Agreement) -> Bool {
  if not again.score.beats(before.score) or again.score.cuts > before.score.cuts { return false }
  kept = Set.of(again.pairs)
  again.score.cuts < before.score.cuts or before.pairs.any(pair => not kept.has(pair))
}
