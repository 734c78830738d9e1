// Reads a list of rehearsal notes, and finds the music that each is about.
import unicode
import ./fraction { Count, Fraction }
import ./mistake { Mistake }
import ./part { Label }
import ./places { ordinal }
import ./timeline { PlayedBar, Span, Timeline }

pub data Note { place: Place, text: Text, line: Int }

// With no `time`, it means every time through. Only a single bar can have a `beat`.
pub data Place { first: Label, last: Label, beat: Beat? = none, time: Count? = none }

// A beat of a bar, and how far into that beat.
pub data Beat { number: Count, part: Fraction? }

// Each line is like "12-15 (2nd time): softer".
pub fn parse(text: Str) -> List<Note> {
  var notes = List<Note>()
  for index, whole_line in text.lines() {
    line = index + 1
    content = unicode.trim(whole_line)
    if content.is_empty() or content.starts_with("#") { continue }
    (place_text, some(note_text)) = content.cut(':')
      else fail Mistake { line, message: "a note is a place, a colon and its text" }
    place = parse_place(place_text) else fail Mistake {
      line,
      message: "a place is like '12', '12-15', '12 beat 2+1/2' or '12 (2nd time)'",
    }

    notes.push(Note { place, text: unicode.trim(note_text), line })
  }

  notes
}

fn parse_place(text: Str) -> Place? {
  var spaced = text.lower_ascii().replace("–", "-").replace("-", " - ")
  for mark in ["(", ")", ","] { spaced = spaced.replace(mark, " ") }
  var words = unicode.words(spaced), time: Count? = none
  if words is ["bar" | "bars", ..] { _ = words.remove(0) }
  if words.last() == "time" and words.size >= 2 {
    time = try parse_ordinal(words[words.size - 2])
    words.truncate(words.size - 2)
  }

  first = try parse_label(try words.first())
  match words {
    [_] => Place { first, last: first, time }
    [_, "-", last] => Place { first, last: try parse_label(last), time }
    [_, "beat", beat] => Place { first, last: first, beat: try parse_beat(beat), time }
    else => none
  }
}

const digits = ascii_set("0123456789")

fn parse_label(word: Str) -> Label? {
  end = word.skip(0, digits)
  if not word[end..].bytes.all(byte => byte.is_letter()) { return none }
  Label { number: try word[..end].parse_digits(10), letter: word[end..] }
}

fn parse_ordinal(word: Str) -> Count? {
  count = try fraction.parse_count(word[..word.skip(0, digits)])
  if word == ordinal(count) { count } else { none }
}

fn parse_beat(word: Str) -> Beat? {
  (whole, rest) = word.cut('+')
  number = try fraction.parse_count(whole)
  part = try fraction.parse(rest else return Beat { number, part: none })
  if part.top < part.bottom { Beat { number, part } } else { none }
}

// Returns the numbers that have to divide the ticks in a beat, for these notes to be measured.
pub fn divisors(notes: [Note]) -> List<Count> {
  notes.filter_map(note => note.place.beat?.part?.bottom)
}

// Returns each playing of the note's place, in order. A beat is the one tick on which it falls.
pub fn Note.spans(self, part: Timeline) -> List<Span> {
  claim if succeeds { result.size > 0 }

  (start, _) = @printed_bars(part, @place.first)
  (last_start, last) = @printed_bars(part, @place.last)
  if last_start < start { fail @mistake("the range ends before it starts") }

  var bars = part.bars.filter(bar => start <= bar.printed <= last)
  if @place.time is some(time) {
    if not bars.any(bar => (bar.time else 1) == time) {
      fail @mistake("{part.name} doesn't play that a {ordinal(time)} time")
    }

    // A range may run on into bars that are only played once.
    bars.retain(bar => bar.time is none or bar.time == time)
  }

  var spans = List<Span>()
  for bar in bars {
    span = if @place.beat is some(beat) { beat.within(bar) else continue } else { bar.span }
    if edit spans.last() is some(before) and before.end == span.start {
      before.end = span.end
    } else {
      spans.push(span)
    }
  }

  if spans.is_empty() {
    fail @mistake("bar {@place.first.text()} of {part.name} has no such beat")
  }

  spans
}

// Returns the first and last printed index of the bar, which differ if a repeat sign divides it.
fn Note.printed_bars(self, part: Timeline, label: Label) -> (Size, Size) {
  var bars = part.bars.filter(bar => {
    bar.label.number == label.number
      and (label.letter.is_empty() or bar.label.letter == label.letter)
  })

  if bars.is_empty() { fail @mistake("{part.name} has no bar {label.text()}") }

  // The time through may be enough to tell two endings apart.
  names = Set.of(bars.map(bar => bar.label.text())).keys()
  if names.size > 1 {
    bars.retain(bar => bar.time is not none and bar.time == @place.time)
    if bars.is_empty() or bars.any(bar => bar.label != bars[0].label) {
      fail @mistake("say which bar {label.text()} of {part.name}: {names.join(" or ")}")
    }
  }

  indexes = bars.map(bar => bar.printed).sorted()
  (indexes[0], indexes[indexes.size - 1])
}

fn Beat.within(self, bar: PlayedBar) -> Span? {
  into_beat = if @part is some(part) { part.of(bar.beat) } else { 0 }
  position = i128(@number - 1) * bar.beat + into_beat - bar.offset
  if not (0 <= position < bar.span.size()) { return none }
  start = bar.span.start + Int(position)
  Span { start, end: start + 1 }
}

fn Note.mistake(self, message: Str) -> Mistake { Mistake { line: @line, message } }
