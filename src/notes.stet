// Reads a list of rehearsal notes, and finds the music that each is about.
import unicode
import ./fraction { Count }
import ./mistake { Mistake }
import ./timeline { PlayedBar, Span, Timeline }
import ./typed_places { Beat, Place, Printed, add_span, spaced_out, words_of }

pub data Note { place: Place, text: Text, line: Int }

// Only a note on a single bar can have one. It means just the moment when that beat falls.
pub fn Note.beat(self) -> Beat? { @place.first.beat }

// Each line is like "12-15 (2nd time): softer".
pub fn parse(text: Str) -> List<Note> {
  // Each line that isn't blank or a comment becomes a note, or else the list is refused.
  claim if succeeds {
    result.map(note => note.line - 1) == note_lines(text.lines())
  }

  var notes = List<Note>()
  lines = text.lines()
  for index, whole_line in lines {
    line = index + 1
    content = unicode.trim(whole_line)
    if content.is_empty() or content.starts_with("#") { continue }
    (place_text, some(note_text)) = content.cut(':')
      else fail Mistake { line, message: "a note is a place, a colon and its text" }
    spaced = spaced_out(place_text)
    place = typed_places.parse(words_of(spaced)) else fail Mistake {
      line,
      message: "a place is like '12', '12-15', '12 beat 2+1/2' or '12 (2nd time)'",
    }

    notes.push(Note { place, text: unicode.trim(note_text), line })
  }

  notes
}

// The indexes of the lines that aren't blank or comments.
spec fn note_lines(lines: [Str]) -> [Int] {
  last = lines.last() else return []
  is_note = unicode.trim(last).size > 0 and unicode.trim(last)[0] != '#'
  note_lines(lines[..lines.size - 1]) + if is_note { [lines.size - 1] } else { [] }
}

// Returns the numbers that have to divide the ticks in a beat, for these notes to be measured.
pub fn divisors(notes: [Note]) -> List<Count> { notes.flat_map(note => note.place.divisors()) }

// Whether the span has nothing from a time through other than the one that the note names.
pub spec fn Note.keeps_its_time(self, part: Timeline, span: Span) -> Bool {
  every bar in part.bars {
    if bar.span.overlaps(span) and bar.time is some(played) and @place.last.time is some(named) {
      played == named
    }
  }
}

// Whether the note is about this playing of a bar, if its place is in these printed bars.
spec fn Note.is_about(self, bar: PlayedBar, printed: Printed) -> Bool {
  printed.start <= bar.printed <= printed.end
    and (@place.last.time is none or bar.time is none or bar.time == @place.last.time)
}

// Whether the spans have just those ticks of the bar that the note means.
spec fn Note.is_found_in(self, spans: [Span], bar: PlayedBar) -> Bool {
  every tick in bar.span.start..bar.span.end {
    is_meant = if @place.first.beat is some(beat) { beat.falls_on(bar, tick) } else { true }
    is_meant == any span in spans { span.has(tick) }
  }
}

// Returns each playing of the note's place, in order. A beat is the one tick on which it falls.
pub fn Note.spans(self, part: Timeline) -> List<Span> {
  claim if succeeds { result.size > 0 }
  claim if succeeds {
    every span in result {
      span.start < span.end <= part.span().end and @keeps_its_time(part, span)
    }
  }

  claim if succeeds {
    every i in 1..result.size { result[i - 1].end < result[i].start }
  }

  // They touch no other bars, and have the whole bar, or the beat, each time that it's played.
  claim if succeeds and @place.find(part, @line) returns printed {
    every bar in part.bars {
      if not @is_about(bar, printed) {
        every span in result { not span.overlaps(bar.span) }
      } else {
        @is_found_in(result, bar)
      }
    }
  }

  printed = @place.find(part, @line)
  var spans = List<Span>()
  for index, bar in part.bars {
    invariant every span in spans {
      index > 0 and span.start < span.end <= part.bars[index - 1].span.end
    }

    invariant every other in part.bars {
      if not @is_about(other, printed) {
        every span in spans { not span.overlaps(other.span) }
      }
    }

    invariant every i in 0..index {
      if @is_about(part.bars[i], printed) { @is_found_in(spans, part.bars[i]) }
    }

    if not @place.picks(bar, printed) { continue }
    span = if @beat() is some(beat) { moment_of(beat, bar) else continue } else { bar.span }
    add_span(edit spans, span)
  }

  if spans.is_empty() { fail @place.first.no_such_beat(part, @line) }
  spans
}

fn moment_of(beat: Beat, bar: PlayedBar) -> Span? {
  claim if succeeds {
    match result {
      some(span) => span.size() == 1 and beat.falls_on(bar, span.start)
      none => every tick in bar.span.start..bar.span.end { not beat.falls_on(bar, tick) }
    }
  }

  tick = beat.tick_in(bar)
  if not (bar.span.start <= tick < bar.span.end) { return none }
  Span { start: Int(tick), end: Int(tick) + 1 }
}
