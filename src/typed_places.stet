// A place as a player types it, in a note or in an agreed file. This reads the forms that both
// accept, and finds the bars that a place picks.
import unicode
import ./fraction { Count, Fraction }
import ./mistake { Mistake }
import ./part { Label }
import ./places { ordinal }
import ./timeline { PlayedBar, Span, Timeline }

pub data Place { first: Bound, last: Bound }

// One end of a place. With no `beat`, it takes in all of its bar.
pub data Bound { label: Label, beat: Beat? = none, is_before: Bool = false, time: Count? = none }

// A beat of a bar, and how far into that beat.
pub data Beat { number: Count, part: Fraction? }

// A time through that's typed at the end goes for the whole place. With none, it means every time.
fn Place.time(self) -> Count? { @last.time }

// Returns the numbers that have to divide the ticks in a beat, for it to be measured.
pub fn Place.divisors(self) -> List<Count> {
  [@first.beat, @last.beat].filter_map(beat => beat?.part?.bottom)
}

// Puts a place in lower case, with only spaces between its words, and with each dash as a word.
pub fn spaced_out(text: Str) -> Text {
  var spaced = text.lower_ascii().replace("–", "-").replace("-", " - ")
  for mark in ["(", ")", ","] { spaced = spaced.replace(mark, " ") }
  spaced
}

// Splits a place that's been spaced out, and leaves out an opening "bar" or "bars".
pub fn words_of(spaced: Str) -> List<Str> {
  var words = unicode.words(spaced)
  if words is ["bar" | "bars", ..] { _ = words.remove(0) }
  words
}

// Reads a bar, a range of whole bars or a beat, as in "12", "12-15" or "12 beat 2". Each may have a
// time through.
pub fn parse(words: [Str]) -> Place? {
  if split_time(words) is ([first, "-", last], time) {
    return Place {
      first: Bound { label: try parse_label(first) },
      last: Bound { label: try parse_label(last), time },
    }
  }

  bound = try parse_bound(words)
  if bound.is_before { none } else { Place { first: bound, last: bound } }
}

// Reads "8", "8 beat 2" or "8 before beat 2", and any time through after it.
pub fn parse_bound(words: [Str]) -> Bound? {
  (rest, time) = split_time(words)
  label = try parse_label(try rest.first())
  match rest {
    [_] => Bound { label, time }
    [_, "beat", beat] => Bound { label, beat: try parse_beat(beat), time }
    [_, "before", "beat", beat] => Bound {
      label,
      beat: try parse_beat(beat),
      is_before: true,
      time,
    }
    else => none
  }
}

// Takes a time through off the end of the words, if they end with one.
fn split_time(words: [Str]) -> ([Str], Count?) {
  if words.last_items(2) is [nth, "time"] and parse_ordinal(nth) is some(time) {
    return (words[..words.size - 2], time)
  }

  (words, none)
}

const digits = ascii_set("0123456789")

fn parse_label(word: Str) -> Label? {
  end = word.skip(0, digits)
  if not word[end..].bytes.all(byte => byte.is_letter()) { return none }
  Label { number: try word[..end].parse_digits(10), letter: word[end..] }
}

fn parse_ordinal(word: Str) -> Count? {
  count = try fraction.parse_count(word[..word.skip(0, digits)])
  if word == ordinal(count) { count } else { none }
}

fn parse_beat(word: Str) -> Beat? {
  (whole, rest) = word.cut('+')
  number = try fraction.parse_count(whole)
  part = try fraction.parse(rest else return Beat { number, part: none })
  if part.top < part.bottom { Beat { number, part } } else { none }
}

// The printed indexes of a place's first and last bars. A bar that a repeat sign divides is two
// printed ones, so each has a start and an end, which are both included.
pub data Printed { start: Size, end_of_first: Size, start_of_last: Size, end: Size }

// Finds the place's bars in the part, or else refuses the `line` that it's on.
pub fn Place.find(self, part: Timeline, line: Int) -> Printed {
  claim if succeeds {
    is_called(part, result.start, @first.label) and is_called(part, result.end, @last.label)
  }

  (start, end_of_first) = @printed_bars(part, @first.label, line)
  (start_of_last, end) = @printed_bars(part, @last.label, line)
  if start_of_last < start { fail runs_backwards(line) }
  if @time() is some(time) {
    if not part.bars.any(bar => start <= bar.printed <= end and (bar.time else 1) == time) {
      fail Mistake { line, message: "{part.name} doesn't play that a {ordinal(time)} time" }
    }
  }

  Printed { start, end_of_first, start_of_last, end }
}

// Whether the place takes in this playing of a bar. One with a time through may run on into bars
// that are only played once.
pub fn Place.picks(self, bar: PlayedBar, printed: Printed) -> Bool {
  if not (printed.start <= bar.printed <= printed.end) { return false }
  time = @time() else return true
  (bar.time else time) == time
}

// Whether the printed bar at this index has the label's number, and its letter if it gives one.
spec fn is_called(part: Timeline, printed: Int, label: Label) -> Bool {
  any bar in part.bars {
    bar.printed == printed
      and bar.label.number == label.number
      and (label.letter.size == 0 or bar.label.letter == label.letter)
  }
}

// Returns the first and last printed index of the bar, which differ if a repeat sign divides it.
fn Place.printed_bars(self, part: Timeline, label: Label, line: Int) -> (Size, Size) {
  claim if succeeds {
    is_called(part, result.0, label) and is_called(part, result.1, label)
  }

  // However the bar was picked, all that goes by its name is in the range.
  claim if succeeds {
    any picked in part.bars {
      picked.printed == result.0 and every bar in part.bars {
        if bar.label == picked.label { result.0 <= bar.printed <= result.1 }
      }
    }
  }

  named = part.bars.filter(bar => {
    bar.label.number == label.number
      and (label.letter.is_empty() or bar.label.letter == label.letter)
  })

  if named.is_empty() {
    fail Mistake { line, message: "{part.name} has no bar {label.text()}" }
  }

  full_label = @pick_label(part, label, named, line)
  bars = named.filter(bar => bar.label == full_label)
  prove every bar in bars { is_called(part, bar.printed, label) }

  indexes = bars.map(bar => bar.printed).sorted()
  prove every bar in bars { indexes[0] <= bar.printed <= indexes[indexes.size - 1] }
  prove any bar in bars { bar.printed == indexes[0] }
  prove any bar in part.bars { bar.label == full_label and bar.printed == indexes[0] }
  prove every bar in part.bars {
    if bar.label == full_label { indexes[0] <= bar.printed <= indexes[indexes.size - 1] }
  }

  (indexes[0], indexes[indexes.size - 1])
}

// Chooses among the bars that `label` may mean. The time through may be enough to tell two endings
// apart.
fn Place.pick_label(self, part: Timeline, label: Label, named: [PlayedBar], line: Int) -> Label {
  require not named.is_empty()
  claim if succeeds { named.any(bar => bar.label == result) }

  if named.all(bar => bar.label == named[0].label) { return named[0].label }
  on_time = named.filter(bar => bar.time is not none and bar.time == @time())
  if on_time.is_empty() or on_time.any(bar => bar.label != on_time[0].label) {
    names = Set.of(named.map(bar => bar.label.text())).keys()
    fail Mistake {
      line,
      message: "say which bar {label.text()} of {part.name}: {names.join(" or ")}",
    }
  }

  on_time[0].label
}

// Whether this beat, counted from the downbeat, falls exactly on that tick of the bar.
pub spec fn Beat.falls_on(self, bar: PlayedBar, tick: Int) -> Bool {
  into_beat = bar.offset + tick - bar.span.start - (@number - 1) * bar.beat
  bar.span.has(tick) and match @part {
    none => into_beat == 0
    some(part) => into_beat * part.bottom == bar.beat * part.top
  }
}

// Returns the tick on which the beat would fall, even if the bar doesn't have it.
pub fn Beat.tick_in(self, bar: PlayedBar) -> i128 {
  claim if succeeds {
    every tick in bar.span.start..bar.span.end { @falls_on(bar, tick) == (tick == result) }
  }

  into_beat = if @part is some(part) { part.of(bar.beat) } else { 0 }
  i128(@number - 1) * bar.beat + into_beat - bar.offset + bar.span.start
}

// Joins the span to the last one, if it runs on from that.
pub inline fn add_span(edit spans: List<Span>, span: Span) {
  if edit spans.last() is some(before) and before.end == span.start {
    before.end = span.end
  } else {
    spans.push(span)
  }
}

pub fn runs_backwards(line: Int) -> Mistake {
  Mistake { line, message: "the range ends before it starts" }
}

pub fn Bound.no_such_beat(self, part: Timeline, line: Int) -> Mistake {
  Mistake { line, message: "bar {@label.text()} of {part.name} has no such beat" }
}
