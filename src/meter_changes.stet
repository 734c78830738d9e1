// Finds a part's changes of meter, and matches them in a stretch where landmarks don't divide it.
import ./anchors { Agreement, Stretch }
import ./passes
import ./sides { Side, share_a_meter }
import ./signposts { Signpost, with_pickup }
import ./timeline { Span, Tick, Timeline }

// The key has the old meter too, so that an edition that bars a passage differently matches
// nothing.
pub fn of(part: Timeline) -> List<Signpost> {
  var changes = List<Signpost>(), origins = Map<Size, Int>()
  for index in 1..part.bars.size {
    (before, bar) = (part.bars[index - 1].full_size, part.bars[index].full_size)
    if before == bar { continue }

    // A change beside a named pickup belongs to that section, just as its name does.
    plain = Signpost { key: "{before} {bar}", at: part.bars[index].span.start }
    wide = with_pickup(part, index, plain.key)
    is_named = wide.upbeat > 0 and [wide.start(), wide.at].any(tick => has_a_name_at(part, tick))
    change = if is_named { wide } else { plain }
    origin: Int = origins.get_or_insert(part.bars[index].printed, origins.size)
    changes.push(Signpost { ..change, origin })
  }

  changes
}

fn has_a_name_at(part: Timeline, barline: Tick) -> Bool {
  part.bars.get(part.index_at(barline))?.landmarks.is_empty() == false
}

// `has_cut` says that the landmarks have shown a cut in the stretch.
pub fn agree(first: Side, second: Side, stretch: Stretch, has_cut: Bool) -> Agreement {
  found = sides.in_stretch(first, second, stretch, :meter_change)
  var ours = found.0[..], theirs = found.1[..]

  // If both parts are in one meter just inside an edge, a change there that they don't share comes
  // from a difference beyond it, such as a cut. It mustn't be matched with one further in.
  for edge in Edge.all {
    (our_key, our_rest) = edge.split_off(ours, stretch.first)
    (their_key, their_rest) = edge.split_off(theirs, stretch.second)
    (our_tick, their_tick) = (edge.just_inside(stretch.first), edge.just_inside(stretch.second))
    if our_key != their_key and share_a_meter(first, our_tick, second, their_tick) {
      ours = our_rest
      theirs = their_rest
    }
  }

  agreement = anchors.agree(ours, theirs, stretch)
  if agreement.score.cuts == 0 and not has_cut { return agreement }
  Agreement { ..agreement, pairs: passes.after_first_passes(agreement.pairs, ours, theirs) }
}

type Edge = start | end

fn Edge.just_inside(self, span: Span) -> Tick {
  if self is :start { span.start } else { span.end - 1 }
}

// Returns the key of the change at this edge of the span, if there is one, and the other changes.
fn Edge.split_off(self, changes: [Signpost], span: Span) -> (Str?, [Signpost]) {
  if changes.is_empty() { return (none, changes) }
  last = changes.size - 1
  (index, tick, rest) = match self {
    :start => (0, span.start, changes[1..])
    :end => (last, span.end, changes[..last])
  }

  is_at_edge = changes[index].start() <= tick <= changes[index].at
  if is_at_edge { (changes[index].key[..], rest) } else { (none, changes) }
}
