// Reads a place in an agreed file, and finds its music. What the table prints for a passage means
// that passage. Any other place picks bars as a note does, but it may begin and end within them,
// and its beats last for a while.
import ./mistake { Mistake }
import ./places
import ./timeline { PlayedBar, Span, Timeline }
import ./typed_places { Beat, Bound, Place, add_span, parse_bound, spaced_out, words_of }

// A place in an agreed file, with how it was typed.
pub data Excerpt {
  place: Place,
  text: Text,

  // It has these if one of them is "to", as in the table's name for a passage that has a jump.
  passage_words: Text?,
}

pub fn parse(text: Str) -> Excerpt? {
  spaced = spaced_out(text)
  words = words_of(spaced)
  place = try (typed_places.parse(words) else parse_from_to(words))
  Excerpt { place, text, passage_words: if words.has("to") { words.join(" ") } else { none } }
}

// Reads the forms that a note can't have, such as "8 beats 1-2", "8 beat 3 to 16" and
// "8 beat 1 to before beat 2+1/2".
fn parse_from_to(words: [Str]) -> Place? {
  if words is [bar, "beats", first, "-", ..] {
    return Place {
      first: try parse_bound([bar, "beat", first]),
      last: try parse_bound([bar, "beat"] + words[4..]),
    }
  }

  to = try words.find("to")
  first = try parse_bound(words[..to])
  if first.is_before { return none }
  var end = copy words[to + 1..]
  if first.beat is not none and end is ["before", ..] { end.insert(0, words[0]) }
  Place { first, last: try parse_bound(end) }
}

pub fn malformed(text: Str, line: Int) -> Mistake {
  Mistake {
    line,
    message: "'{text}' isn't a place like '8b', '1-30 (2nd time)', '8 beats 1-2' or '8 beat 3 to 16'",
  }
}

// Returns its music in playing order. `line` is for a mistake.
pub fn Excerpt.spans(self, part: Timeline, line: Int) -> List<Span> {
  if @passage(part) is some(span) { return [span] }
  Place { first, last } = @place
  if first.time is not none and first.time != last.time { fail malformed(@text, line) }

  printed = @place.find(part, line)
  var spans = List<Span>(), has_first = first.beat is none, has_last = last.beat is none
  for bar in part.bars {
    if not @place.picks(bar, printed) { continue }
    var start: i128 = bar.span.start, end: i128 = bar.span.end
    if bar.printed <= printed.end_of_first and first.beat is some(beat) {
      named = beat.tick_in(bar)
      start = max(start, named)
      if bar.span.start <= named < bar.span.end { has_first = true }
    }

    if bar.printed >= printed.start_of_last and last.beat is some(beat) {
      named = beat.tick_in(bar)
      stop = if last.is_before { named } else { end_of(beat, bar) }
      end = min(end, stop)
      if last.is_before and bar.span.start <= stop <= bar.span.end { has_last = true }
      if named < bar.span.end and bar.span.start < stop { has_last = true }
    }

    if start < end {
      add_span(edit spans, Span { start: Int(start), end: Int(end) })
    }
  }

  if not has_first { fail first.no_such_beat(part, line) }
  if not has_last { fail last.no_such_beat(part, line) }
  if spans.is_empty() { fail typed_places.runs_backwards(line) }
  spans
}

// Returns the passage that the table calls by these words, if it's one that may go on through a
// jump. The table gives each end its own time through, or none if that bar is only played once.
fn Excerpt.passage(self, part: Timeline) -> Span? {
  typed = try @passage_words
  start = try part.bars.filter_map(bar => start_in(@place.first, bar)).first()
  end = try part.bars.filter_map(bar => end_in(@place.last, bar)).last()
  if end <= start { return none }
  span = Span { start, end }
  printed = spaced_out(places.span_text(part, span))
  if words_of(printed).join(" ") == typed { span } else { none }
}

// The table only leaves out the beat at a barline. So a bound with none isn't where a sign divides
// its bar, though the half there may have the same time through.
fn start_in(bound: Bound, bar: PlayedBar) -> Int? {
  if bar.label != bound.label or bar.time != bound.time { return none }
  beat = bound.beat else return if bar.offset == 0 { bar.span.start } else { none }
  tick = beat.tick_in(bar)
  if bar.span.start <= tick < bar.span.end { Int(tick) } else { none }
}

fn end_in(bound: Bound, bar: PlayedBar) -> Int? {
  if bar.label != bound.label or bar.time != bound.time { return none }
  beat = bound.beat
    else return if bar.end_position() >= bar.full_size { bar.span.end } else { none }
  tick = if bound.is_before { beat.tick_in(bar) } else { end_of(beat, bar) }
  if bar.span.start < tick <= bar.span.end { Int(tick) } else { none }
}

fn end_of(beat: Beat, bar: PlayedBar) -> i128 {
  Beat { ..beat, part: none }.tick_in(bar) + bar.beat
}
