// A place as a player types it, in a note or in an agreed file. This reads the forms that both
// accept.
import unicode
import ./fraction { Count, Fraction }
import ./part { Label }
import ./places { ordinal }
import ./timeline { PlayedBar, Span }

pub data Place { first: Bound, last: Bound }

// One end of a place. With no `beat`, it takes in all of its bar.
pub data Bound { label: Label, beat: Beat? = none, is_before: Bool = false, time: Count? = none }

// A beat of a bar, and how far into that beat.
pub data Beat { number: Count, part: Fraction? }

// A time through that's typed at the end goes for the whole place. With none, it means every time.
pub fn Place.time(self) -> Count? { @last.time }

// Returns the numbers that have to divide the ticks in a beat, for it to be measured.
pub fn Place.divisors(self) -> List<Count> {
  [@first.beat, @last.beat].filter_map(beat => beat?.part?.bottom)
}

// Returns them in lower case, with each dash as a word, and without an opening "bar" or "bars".
pub fn words_of(text: Str) -> List<Text> {
  var spaced = text.lower_ascii().replace("–", "-").replace("-", " - ")
  for mark in ["(", ")", ","] { spaced = spaced.replace(mark, " ") }
  var words = unicode.words(spaced)
  if words is ["bar" | "bars", ..] { _ = words.remove(0) }
  words.map(word => Text(word))
}

// Reads a bar, a range of whole bars or a beat, as in "12", "12-15" or "12 beat 2". Each may have a
// time through.
pub fn parse(words: [Text]) -> Place? {
  if split_time(words) is ([first, "-", last], time) {
    return Place {
      first: Bound { label: try parse_label(first) },
      last: Bound { label: try parse_label(last), time },
    }
  }

  bound = try parse_bound(words)
  if bound.is_before { none } else { Place { first: bound, last: bound } }
}

// Reads "8", "8 beat 2" or "8 before beat 2", and any time through after it.
pub fn parse_bound(words: [Text]) -> Bound? {
  (rest, time) = split_time(words)
  label = try parse_label(try rest.first())
  match rest {
    [_] => Bound { label, time }
    [_, "beat", beat] => Bound { label, beat: try parse_beat(beat), time }
    [_, "before", "beat", beat] => Bound {
      label,
      beat: try parse_beat(beat),
      is_before: true,
      time,
    }
    else => none
  }
}

// Takes a time through off the end of the words, if they end with one.
fn split_time(words: [Text]) -> ([Text], Count?) {
  if words.last_items(2) is [nth, "time"] and parse_ordinal(nth) is some(time) {
    return (words[..words.size - 2], time)
  }

  (words, none)
}

const digits = ascii_set("0123456789")

fn parse_label(word: Str) -> Label? {
  end = word.skip(0, digits)
  if not word[end..].bytes.all(byte => byte.is_letter()) { return none }
  Label { number: try word[..end].parse_digits(10), letter: word[end..] }
}

fn parse_ordinal(word: Str) -> Count? {
  count = try fraction.parse_count(word[..word.skip(0, digits)])
  if word == ordinal(count) { count } else { none }
}

fn parse_beat(word: Str) -> Beat? {
  (whole, rest) = word.cut('+')
  number = try fraction.parse_count(whole)
  part = try fraction.parse(rest else return Beat { number, part: none })
  if part.top < part.bottom { Beat { number, part } } else { none }
}

// Whether this beat, counted from the downbeat, falls exactly on that tick of the bar.
pub spec fn Beat.falls_on(self, bar: PlayedBar, tick: Int) -> Bool {
  into_beat = bar.offset + tick - bar.span.start - (@number - 1) * bar.beat
  bar.span.has(tick) and match @part {
    none => into_beat == 0
    some(part) => into_beat * part.bottom == bar.beat * part.top
  }
}

pub fn Beat.within(self, bar: PlayedBar) -> Span? {
  claim if succeeds {
    match result {
      some(span) => span.size() == 1 and @falls_on(bar, span.start)
      none => every tick in bar.span.start..bar.span.end { not @falls_on(bar, tick) }
    }
  }

  into_beat = if @part is some(part) { part.of(bar.beat) } else { 0 }
  position = i128(@number - 1) * bar.beat + into_beat - bar.offset
  if not (0 <= position < bar.span.size()) { return none }
  start = bar.span.start + Int(position)
  Span { start, end: start + 1 }
}
