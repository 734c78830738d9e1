// Reads a list of rehearsal notes, and finds the music that each is about.
import unicode
import ./fraction { Count }
import ./mistake { Mistake }
import ./part { Label }
import ./places { ordinal }
import ./timeline { PlayedBar, Span, Timeline }
import ./typed_places { Beat, Place }

pub data Note { place: Place, text: Text, line: Int }

// Only a note on a single bar can have one. It means just the moment when that beat falls.
pub fn Note.beat(self) -> Beat? { @place.first.beat }

// Each line is like "12-15 (2nd time): softer".
pub fn parse(text: Str) -> List<Note> {
  // Each line that isn't blank or a comment becomes a note, or else the list is refused.
  claim if succeeds {
    result.map(note => note.line - 1) == note_lines(text.lines())
  }

  var notes = List<Note>()
  lines = text.lines()
  for index, whole_line in lines {
    line = index + 1
    content = unicode.trim(whole_line)
    if content.is_empty() or content.starts_with("#") { continue }
    (place_text, some(note_text)) = content.cut(':')
      else fail Mistake { line, message: "a note is a place, a colon and its text" }
    place = typed_places.parse(typed_places.words_of(place_text)) else fail Mistake {
      line,
      message: "a place is like '12', '12-15', '12 beat 2+1/2' or '12 (2nd time)'",
    }

    notes.push(Note { place, text: unicode.trim(note_text), line })
  }

  notes
}

// The indexes of the lines that aren't blank or comments.
spec fn note_lines(lines: [Str]) -> [Int] {
  last = lines.last() else return []
  is_note = unicode.trim(last).size > 0 and unicode.trim(last)[0] != '#'
  note_lines(lines[..lines.size - 1]) + if is_note { [lines.size - 1] } else { [] }
}

// Returns the numbers that have to divide the ticks in a beat, for these notes to be measured.
pub fn divisors(notes: [Note]) -> List<Count> { notes.flat_map(note => note.place.divisors()) }

// Whether the span has nothing from a time through other than the one that the note names.
pub spec fn Note.keeps_its_time(self, part: Timeline, span: Span) -> Bool {
  every bar in part.bars {
    if bar.span.overlaps(span) and bar.time is some(played) and @place.time() is some(named) {
      played == named
    }
  }
}

// Whether the note is about this playing of a bar, if its place is in these printed bars.
spec fn Note.is_about(self, bar: PlayedBar, printed: (Size, Size)) -> Bool {
  printed.0 <= bar.printed <= printed.1
    and (@place.time() is none or bar.time is none or bar.time == @place.time())
}

// Whether the spans have just those ticks of the bar that the note means.
spec fn Note.is_found_in(self, spans: [Span], bar: PlayedBar) -> Bool {
  every tick in bar.span.start..bar.span.end {
    is_meant = if @beat() is some(beat) { beat.falls_on(bar, tick) } else { true }
    is_meant == any span in spans { span.has(tick) }
  }
}

// Returns each playing of the note's place, in order. A beat is the one tick on which it falls.
pub fn Note.spans(self, part: Timeline) -> List<Span> {
  claim if succeeds { result.size > 0 }
  claim if succeeds {
    every span in result {
      span.start < span.end <= part.span().end and @keeps_its_time(part, span)
    }
  }

  claim if succeeds {
    every i in 1..result.size { result[i - 1].end < result[i].start }
  }

  // They touch no other bars, and have the whole bar, or the beat, each time that it's played.
  claim if succeeds and @printed_range(part) returns printed {
    every bar in part.bars {
      if not @is_about(bar, printed) {
        every span in result { not span.overlaps(bar.span) }
      } else {
        @is_found_in(result, bar)
      }
    }
  }

  printed = @printed_range(part)
  (start, last) = printed
  if @place.time() is some(time) {
    if not part.bars.any(bar => start <= bar.printed <= last and (bar.time else 1) == time) {
      fail @mistake("{part.name} doesn't play that a {ordinal(time)} time")
    }
  }

  var spans = List<Span>()
  for index, bar in part.bars {
    invariant every span in spans {
      index > 0 and span.start < span.end <= part.bars[index - 1].span.end
    }

    invariant every other in part.bars {
      if not @is_about(other, printed) {
        every span in spans { not span.overlaps(other.span) }
      }
    }

    invariant every i in 0..index {
      if @is_about(part.bars[i], printed) { @is_found_in(spans, part.bars[i]) }
    }

    if not (start <= bar.printed <= last) { continue }

    // A range may run on into bars that are only played once.
    if @place.time() is some(time) and (bar.time else time) != time { continue }
    span = if @beat() is some(beat) { beat.within(bar) else continue } else { bar.span }
    if edit spans.last() is some(before) and before.end == span.start {
      before.end = span.end
    } else {
      spans.push(span)
    }
  }

  if spans.is_empty() {
    fail @mistake("bar {@place.first.label.text()} of {part.name} has no such beat")
  }

  spans
}

// Whether the printed bar at this index has the label's number, and its letter if it gives one.
spec fn is_called(part: Timeline, printed: Int, label: Label) -> Bool {
  any bar in part.bars {
    bar.printed == printed
      and bar.label.number == label.number
      and (label.letter.size == 0 or bar.label.letter == label.letter)
  }
}

// Returns the printed indexes of the first and the last bar of the note's place.
fn Note.printed_range(self, part: Timeline) -> (Size, Size) {
  claim if succeeds {
    is_called(part, result.0, @place.first.label) and is_called(part, result.1, @place.last.label)
  }

  (start, _) = @printed_bars(part, @place.first.label)
  (last_start, last) = @printed_bars(part, @place.last.label)
  if last_start < start { fail @mistake("the range ends before it starts") }
  (start, last)
}

// Returns the first and last printed index of the bar, which differ if a repeat sign divides it.
pub fn Note.printed_bars(self, part: Timeline, label: Label) -> (Size, Size) {
  claim if succeeds {
    is_called(part, result.0, label) and is_called(part, result.1, label)
  }

  // However the bar was picked, all that goes by its name is in the range.
  claim if succeeds {
    any picked in part.bars {
      picked.printed == result.0 and every bar in part.bars {
        if bar.label == picked.label { result.0 <= bar.printed <= result.1 }
      }
    }
  }

  named = part.bars.filter(bar => {
    bar.label.number == label.number
      and (label.letter.is_empty() or bar.label.letter == label.letter)
  })

  if named.is_empty() { fail @mistake("{part.name} has no bar {label.text()}") }

  full_label = @pick_label(part, label, named)
  bars = named.filter(bar => bar.label == full_label)
  prove every bar in bars { is_called(part, bar.printed, label) }
  prove every bar in part.bars {
    if bar.label == full_label { bars.has(bar) }
  }

  indexes = bars.map(bar => bar.printed).sorted()
  prove every bar in bars { indexes[0] <= bar.printed <= indexes[indexes.size - 1] }
  prove any bar in bars { bar.printed == indexes[0] }
  (indexes[0], indexes[indexes.size - 1])
}

// Chooses among the bars that `label` may mean. The time through may be enough to tell two endings
// apart.
fn Note.pick_label(self, part: Timeline, label: Label, named: [PlayedBar]) -> Label {
  require not named.is_empty()
  claim if succeeds { named.any(bar => bar.label == result) }

  names = Set.of(named.map(bar => bar.label.text())).keys()
  if names.size == 1 { return named[0].label }
  on_time = named.filter(bar => bar.time is not none and bar.time == @place.time())
  if on_time.is_empty() or on_time.any(bar => bar.label != on_time[0].label) {
    fail @mistake("say which bar {label.text()} of {part.name}: {names.join(" or ")}")
  }

  on_time[0].label
}

fn Note.mistake(self, message: Str) -> Mistake { Mistake { line: @line, message } }
