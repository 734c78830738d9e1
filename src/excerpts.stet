// Reads a place in an agreed file, and finds its music. What the table prints for a passage means
// that passage. Any other place picks bars as a note does, but it may begin and end within them,
// and its beats last for a while.
import unicode
import ./fraction { Count }
import ./mistake { Mistake }
import ./notes { Beat, Note, Place, parse_beat, parse_label }
import ./part { Label }
import ./places
import ./timeline { PlayedBar, Span, Timeline }

// `time` is the time through that it ends with.
pub data Excerpt { text: Text, first: Bound, last: Bound, time: Count? }

// One end of an excerpt. With no `beat`, it takes in all of its bar.
pub data Bound {
  label: Label,
  beat: Beat? = none,
  is_before: Bool = false,
  time: Count? = none,  // if the first end gives its own
}

pub fn parse(text: Str) -> Excerpt? {
  spaced = notes.spaced_out(text)
  var words = words_of(spaced)
  time = notes.take_time(edit words)
  (first, last) = match words {
    [first, "-", last] => (try parse_bound([first]), try parse_bound([last]))
    [bar, "beats", first, "-", last] =>
      (try parse_bound([bar, "beat", first]), try parse_bound([bar, "beat", last]))
    else => try parse_bounds(words)
  }

  if first.is_before { none } else { Excerpt { text, first, last, time } }
}

fn words_of(spaced: Str) -> List<Str> {
  var words = unicode.words(spaced)
  if words is ["bar" | "bars", ..] { _ = words.remove(0) }
  words
}

pub fn malformed(text: Str, line: Int) -> Mistake {
  Mistake {
    line,
    message: "'{text}' isn't a place like '8b', '1-30 (2nd time)', '8 beats 1-2' or '8 beat 3 to 16'",
  }
}

fn parse_bounds(words: [Str]) -> (Bound, Bound)? {
  to = words.find("to") else return (try parse_bound(words), try parse_bound(words))
  var start = copy words[..to], end = copy words[to + 1..]
  time = notes.take_time(edit start)
  if start is [bar, "beat", _] and end is ["before", ..] { end.insert(0, bar) }
  (Bound { ..try parse_bound(start), time }, try parse_bound(end))
}

fn parse_bound(words: [Str]) -> Bound? {
  label = try parse_label(try words.first())
  match words {
    [_] => Bound { label }
    [_, "beat", beat] => Bound { label, beat: try parse_beat(beat) }
    [_, "before", "beat", beat] => Bound { label, beat: try parse_beat(beat), is_before: true }
    else => none
  }
}

// Returns the numbers that have to divide the ticks in a beat, for it to be measured.
pub fn Excerpt.divisors(self) -> List<Count> {
  [@first.beat, @last.beat].filter_map(beat => beat?.part?.bottom)
}

// Returns its music in playing order. `line` is for a mistake.
pub fn Excerpt.spans(self, part: Timeline, line: Int) -> List<Span> {
  if @passage(part) is some(span) { return [span] }
  if @first.time is not none and @first.time != @time { fail malformed(@text, line) }

  note = Note {
    place: Place { first: @first.label, last: @last.label, time: @time },
    text: "",
    line,
  }

  whole_bars = note.spans(part)
  if @first.beat is none and @last.beat is none { return whole_bars }

  // A bar that a repeat sign divides is two printed ones.
  (_, end_of_first) = note.printed_bars(part, @first.label)
  (start_of_last, _) = note.printed_bars(part, @last.label)
  var spans = List<Span>(), has_first = @first.beat is none, has_last = @last.beat is none
  for whole in whole_bars {
    for bar in part.bars[part.index_at(whole.start)..part.index_at(whole.end)] {
      var start: i128 = bar.span.start, end: i128 = bar.span.end
      if bar.printed <= end_of_first and @first.beat is some(beat) {
        start = max(start, tick_of(beat, bar))
        if bar.span.start <= tick_of(beat, bar) < bar.span.end { has_first = true }
      }

      if bar.printed >= start_of_last and @last.beat is some(beat) {
        named = tick_of(beat, bar)
        stop = if @last.is_before { named } else { end_of(beat, bar) }
        end = min(end, stop)
        if @last.is_before and bar.span.start <= stop <= bar.span.end { has_last = true }
        if named < bar.span.end and bar.span.start < stop { has_last = true }
      }

      if start < end {
        add_span(edit spans, Span { start: Int(start), end: Int(end) })
      }
    }
  }

  if not has_first { fail no_such_beat(part, @first, line) }
  if not has_last { fail no_such_beat(part, @last, line) }
  if spans.is_empty() {
    fail Mistake { line, message: "the range ends before it starts" }
  }

  spans
}

// Returns the passage that the table calls by these words, if it's one that may go on through a
// jump. The table gives each end its own time through, or none if that bar is only played once.
fn Excerpt.passage(self, part: Timeline) -> Span? {
  spaced = notes.spaced_out(@text)
  words = words_of(spaced)
  if not words.has("to") { return none }

  start = try part.bars.filter_map(bar => @first.start_in(bar)).first()
  end = try part.bars.filter_map(bar => @last.end_in(bar, @time)).last()
  if end <= start { return none }
  span = Span { start, end }
  printed = notes.spaced_out(places.span_text(part, span))
  if words_of(printed) == words { span } else { none }
}

fn Bound.start_in(self, bar: PlayedBar) -> Int? {
  if bar.label != @label or bar.time != @time { return none }
  tick = if @beat is some(beat) { tick_of(beat, bar) } else { i128(bar.span.start) }
  if bar.span.start <= tick < bar.span.end { Int(tick) } else { none }
}

fn Bound.end_in(self, bar: PlayedBar, time: Count?) -> Int? {
  if bar.label != @label or bar.time != time { return none }
  beat = @beat else return bar.span.end
  tick = if @is_before { tick_of(beat, bar) } else { end_of(beat, bar) }
  if bar.span.start < tick <= bar.span.end { Int(tick) } else { none }
}

// Returns the tick on which the beat would fall, even if the bar doesn't have it.
fn tick_of(beat: Beat, bar: PlayedBar) -> i128 {
  into_beat = if beat.part is some(part) { part.of(bar.beat) } else { 0 }
  i128(beat.number - 1) * bar.beat + into_beat - bar.offset + bar.span.start
}

fn end_of(beat: Beat, bar: PlayedBar) -> i128 {
  tick_of(Beat { ..beat, part: none }, bar) + bar.beat
}

fn add_span(edit spans: List<Span>, span: Span) {
  if edit spans.last() is some(before) and before.end == span.start {
    before.end = span.end
  } else {
    spans.push(span)
  }
}

fn no_such_beat(part: Timeline, bound: Bound, line: Int) -> Mistake {
  Mistake { line, message: "bar {bound.label.text()} of {part.name} has no such beat" }
}
