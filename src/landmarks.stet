// The names that players type at barlines, such as a tempo: when two are the same, which of them
// count, and how those in a stretch are matched.
import unicode
import ./anchors { Agreement, Stretch }
import ./echoes
import ./gaps { Gaps }
import ./passes
import ./sides { Side }
import ./signposts { Signpost, with_pickup }
import ./timeline { Timeline }

// Editions differ in capitals, spacing and full stops, as in "G. P." and "gp".
pub fn landmark_key(name: Str) -> Text {
  unicode.name_key(unicode.words(name.replace(".", " ")).join(""))
}

// A part, with its landmarks in playing order.
pub data Landmarked { part: read Timeline, landmarks: List<Signpost> }

pub fn landmarked(part: Timeline) -> Landmarked { Landmarked { part, landmarks: passes.of(part) } }

// `rest` is the `whole` part without its gaps. A landmark at either edge of a gap still counts, and
// so does one on the other side of a pickup there. They're found in the whole part, since it takes
// its jumps to say when each is passed.
pub fn landmarked_without(whole: Timeline, gaps: Gaps, rest: Timeline) -> Landmarked {
  opening = whole.bars[0]
  kept = passes.of(whole).filter_map(post => {
    start = if opening.is_pickup and post.at == opening.span.end { 0 } else { post.start() }
    if gaps.surround(start, post.at) { return none }
    index = rest.index_at(gaps.closed_tick(post.start()))
    Signpost { ..with_pickup(rest, index, post.key), origin: post.origin, arrival: post.arrival }
  })

  Landmarked { part: rest, landmarks: kept }
}

pub fn agree(first: Side, second: Side, stretch: Stretch) -> Agreement {
  (ours, theirs) = sides.in_stretch(first, second, stretch, :landmark)
  agreement = echoes.agree(first, ours, second, theirs, stretch)
  if agreement.score.cuts == 0 { return agreement }
  Agreement { ..agreement, pairs: passes.after_first_passes(agreement.pairs, ours, theirs) }
}

// Signposts only match in order, so two that both parts have at one barline need the same order in
// both. Others stay as they were typed, since their order says where a cut lies between them.
pub fn put_in_one_order(edit ours: [Signpost], edit theirs: [Signpost]) {
  pairs = pairs_at_a_barline(ours).intersection(pairs_at_a_barline(theirs))
  put_in_order(edit ours, pairs)
  put_in_order(edit theirs, pairs)
}

// Returns each two keys that share a barline, the lesser first.
fn pairs_at_a_barline(found: [Signpost]) -> Set<(Text, Text)> {
  var pairs = Set<(Text, Text)>()
  for barline in found.chunks_by(post => post.at) {
    for lesser in barline {
      for greater in barline {
        if lesser.key < greater.key { pairs.add((lesser.key, greater.key)) }
      }
    }
  }

  pairs
}

fn put_in_order(edit found: [Signpost], pairs: Set<(Text, Text)>) {
  var is_settled = false
  while not is_settled {
    is_settled = true
    for early in 0..found.size {
      for late in early + 1..found.size {
        if found[late].at != found[early].at { break }
        if pairs.has((found[late].key, found[early].key)) {
          found.swap(early, late)
          is_settled = false
        }
      }
    }
  }
}
