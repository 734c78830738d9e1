// What's printed alike in every part of a piece, and so can be matched between two of them. Rests
// aren't, since each instrument has its own.
import unicode
import ./anchors { Signpost, Stretch }
import ./timeline { Span, Tick, Timeline }

// In order of how far they're trusted.
pub type Clue = landmark | meter_change | repeat_sign

pub type Signposts {
  landmarks: List<Signpost>,
  landmark_keys: Set<Text>,
  meter_changes: List<Signpost>,
  repeat_signs: List<Signpost>,
}

// One of the two parts that are being aligned.
pub data Side { part: read Timeline, signposts: Signposts }

// A signpost outside `inner` counts as at its edge, so that it doesn't matter whether a tempo is
// typed before an opening pickup or after it.
pub fn sides(first: Timeline, second: Timeline, inner: Stretch) -> (Side, Side) {
  var ours = moved_into(inner.first, landmarks(first))
  var theirs = moved_into(inner.second, landmarks(second))
  pairs = pairs_at_a_barline(ours).intersection(pairs_at_a_barline(theirs))
  put_in_order(edit ours, pairs)
  put_in_order(edit theirs, pairs)
  (Side(first, inner.first, ours), Side(second, inner.second, theirs))
}

fn Side.new(part: Timeline, inner: Span, take found: List<Signpost>) -> Side {
  signposts = Signposts {
    landmark_keys: Set.of(found.map(landmark => landmark.key)),
    landmarks: found,
    meter_changes: moved_into(inner, meter_changes(part)),
    repeat_signs: moved_into(inner, repeat_signs(part)),
  }

  Side { part, signposts }
}

// Also drops a signpost that's given twice at one moment.
fn moved_into(span: Span, signposts: [Signpost]) -> List<Signpost> {
  Set.of(signposts.map(post => Signpost { ..post, at: post.at.clamp(span.start, span.end) })).keys()
}

// Returns each two keys that share a barline, the lesser first.
fn pairs_at_a_barline(found: [Signpost]) -> Set<(Text, Text)> {
  var pairs = Set<(Text, Text)>()
  for barline in found.chunks_by(post => post.at) {
    for lesser in barline {
      for greater in barline {
        if lesser.key < greater.key { pairs.add((lesser.key, greater.key)) }
      }
    }
  }

  pairs
}

// Signposts only match in order, so two that both parts have at one barline need the same order in
// both. Others stay as they were typed, since their order says where a cut lies between them.
fn put_in_order(edit found: [Signpost], pairs: Set<(Text, Text)>) {
  var is_settled = false
  while not is_settled {
    is_settled = true
    for early in 0..found.size {
      for late in early + 1..found.size {
        if found[late].at != found[early].at { break }
        if pairs.has((found[late].key, found[early].key)) {
          found.swap(early, late)
          is_settled = false
        }
      }
    }
  }
}

pub fn Signposts.has_landmark(self, key: Str) -> Bool { @landmark_keys.has(key) }

// Includes those at either end of the span.
pub fn Signposts.within(self, clue: Clue, span: Span) -> [Signpost] {
  all = match clue {
    :landmark => @landmarks[..]
    :meter_change => @meter_changes[..]
    :repeat_sign => @repeat_signs[..]
  }

  all[
    all.partition_point(post => post.at < span.start)..all.partition_point(
      post => post.at <= span.end
    )
  ]
}

fn landmarks(part: Timeline) -> List<Signpost> {
  part.bars.flat_map(bar => named(bar.landmarks, bar.span.start))
    + named(part.final_landmarks, part.span().end)
}

fn named(names: [Text], at: Tick) -> List<Signpost> {
  names.map(name => Signpost { key: landmark_key(name), at })
}

// Editions differ in capitals, spacing and full stops, as in "G. P." and "gp".
pub fn landmark_key(name: Str) -> Text {
  unicode.name_key(unicode.words(name.replace(".", " ")).join(""))
}

// The key has the old meter too, so that an edition that bars a passage differently matches
// nothing.
fn meter_changes(part: Timeline) -> List<Signpost> {
  var changes = List<Signpost>()
  for index in 1..part.bars.size {
    (before, bar) = (part.bars[index - 1].full_size, part.bars[index].full_size)
    if before != bar {
      changes.push(Signpost { key: "{before} {bar}", at: part.bars[index].span.start })
    }
  }

  changes
}

fn repeat_signs(part: Timeline) -> List<Signpost> {
  var signs = List<Signpost>()
  for repeat in part.repeats {
    for index, body in repeat.bodies {
      signs.push(Signpost { key: "pass {index}", at: body.start })
    }

    signs.push(Signpost { key: "end", at: repeat.span.end })
  }

  signs
}
