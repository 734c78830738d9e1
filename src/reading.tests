// Reads a printed place as a player would, and finds it in their part. It shares nothing with the
// code that prints places, or with the code that reads notes.
import ./timeline { PlayedBar, Timeline }

// One end of a place, such as "8a before beat 2+1/2 (1st time)".
data End { label: Text, beat: Text?, is_before: Bool, time: Int? }

fn number(text: Str) -> Int { text.to_int() else panic("'{text}' isn't a number") }

// Reads "2", "1/3" or "2+1/3" as so many times `unit`, which it has to measure exactly.
pub fn amount(text: Str, unit: Int) -> Int {
  text.split('+').list().sum(term => {
    (top, bottom) = term.cut('/')
    if unit * number(top) % number(bottom else "1") != 0 { panic("{text} is rounded") }
    unit * number(top) / number(bottom else "1")
  })
}

fn read_end(text: Str) -> End {
  (place, time) = text.cut_text(" (")
  End {
    label: place.cut(' ').0,
    beat: place.cut_text("beat ").1.map(beat => Text(beat)),
    is_before: place.contains("before"),
    time: time.map(it => number(it[..it.size - "th time)".size])),
  }
}

fn read_ends(text: Str) -> (End, End) {
  if text.cut_text(" to ") is (from, some(to)) {
    (start, end) = (read_end(from), read_end(to))
    return (start, if end.label == "before" { End { ..end, label: start.label } } else { end })
  }

  both = read_end(text.replace("beats", "beat"))
  if both.label.cut('-') is (first, some(last)) {
    return (End { ..both, label: first }, End { ..both, label: last })
  }

  if both.beat?.cut('-') is some((first, some(last))) {
    return (End { ..both, beat: Text(first) }, End { ..both, beat: Text(last) })
  }

  (both, both)
}

fn End.ticks_at_start(self, bar: PlayedBar) -> Int { amount(@beat else "1", bar.beat) - bar.beat }

// A range takes in all of its last beat, or all of its last bar.
fn End.ticks_at_end(self, bar: PlayedBar) -> Int {
  beat = @beat else return max(bar.full_size, bar.offset + bar.span.size())
  if @is_before { @ticks_at_start(bar) } else { number(beat.cut('+').0) * bar.beat }
}

// Returns each tick at which the place may start, and each at which it may end. A time through
// that's only given at the end goes for the start too, unless that bar is only played once.
pub fn find(part: Timeline, text: Str) -> (List<Int>, List<Int>) {
  (start, end) = read_ends(text)
  var starts = List<Int>(), ends = List<Int>()
  for bar in part.bars {
    label = "{bar.label.number}{bar.label.letter}"
    is_start_time = bar.time == start.time or (start.time is none and bar.time == end.time)
    if label == start.label and is_start_time {
      ticks = start.ticks_at_start(bar) - bar.offset
      if 0 <= ticks < bar.span.size() { starts.push(bar.span.start + ticks) }
    }

    if label == end.label and bar.time == end.time {
      ticks = end.ticks_at_end(bar) - bar.offset
      if 0 < ticks <= bar.span.size() { ends.push(bar.span.start + ticks) }
    }
  }

  (starts, ends)
}
