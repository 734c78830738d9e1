// Names places in a part as its player would, as in "9-16 (2nd time)" or "8 beat 3".
import ./fraction { mixed_text }
import ./timeline { PlayedBar, Span, Tick, Timeline }

// Whether a range such as "5-12 (2nd time)" has to stop between these two bars.
pub fn is_jump(before: PlayedBar, bar: PlayedBar) -> Bool {
  is_counted_on = bar.label == before.label or bar.label.number == before.label.number + 1
  bar.printed != before.printed + 1 or bar.time != before.time or not is_counted_on
}

// Whether a player would want a new row of a table between these two bars.
pub fn is_row_break(before: PlayedBar, bar: PlayedBar) -> Bool {
  is_jump(before, bar)
    or not bar.landmarks.is_empty()
    or bar.meter != before.meter
    or bar.rest?.nth == 1
    or (before.rest is not none and bar.rest is none)
    or before.span.size() != before.full_size
    or bar.span.size() != bar.full_size
}

// What a place says about its time through, if it has one. Only `--once` asks for `every_time`.
pub type Times = this_time | every_time

// Names a span that isn't empty. Both of its ends are included.
pub fn span_text(part: Timeline, span: Span, times: Times = :this_time) -> Text {
  first = part.bar_at(span.start)
  last = part.bar_at(span.end - 1)
  from = first.position(span.start)
  to = last.position(span.end)
  starts_late = from > 0
  ends_early = to < last.full_size or span.end < last.span.end
  start = first.label.text() + if starts_late { " beat {beat_text(first, from)}" } else { "" }
  end = last.label.text() + if ends_early { " {last_beat_text(last, to)}" } else { "" }
  if not part.seams(span, is_jump).is_empty() {
    return "{start}{time_text(first, times)} to {end}{time_text(last, times)}"
  }

  range = match (first.label == last.label, starts_late or ends_early) {
    (true, false) => start
    (true, true) => "{first.label.text()} {beats_text(first, from, to)}"
    (false, false) => "{start}-{end}"
    (false, true) => "{start} to {end}"
  }

  range + time_text(first, times)
}

pub fn point_text(part: Timeline, tick: Tick, times: Times = :this_time) -> Text {
  bar = part.bar_at(tick)
  "{bar.label.text()} beat {beat_text(bar, bar.position(tick))}{time_text(bar, times)}"
}

fn beat_text(bar: PlayedBar, position: Int) -> Text { mixed_text(position + bar.beat, bar.beat) }

// Names the last beat before the position `to`.
fn last_beat_text(bar: PlayedBar, to: Int) -> Text {
  if to % bar.beat == 0 { "beat {to / bar.beat}" } else { "before beat {beat_text(bar, to)}" }
}

fn beats_text(bar: PlayedBar, from: Int, to: Int) -> Text {
  first = beat_text(bar, from)
  if to % bar.beat != 0 { return "beat {first} to {last_beat_text(bar, to)}" }
  if to - from <= bar.beat { "beat {first}" } else { "beats {first}-{to / bar.beat}" }
}

fn time_text(bar: PlayedBar, times: Times) -> Text {
  time = bar.time else return ""
  if times is :every_time { " (every time)" } else { " ({ordinal(time)} time)" }
}

pub fn ordinal(n: Int) -> Text { "{n}{ordinal_ending(n % 100, n % 10)}" }

table ordinal_ending(last_two_digits: Int, last_digit: Int) -> Str {
  11..=13 | _ => "th"
  _       | 1 => "st"
  _       | 2 => "nd"
  _       | 3 => "rd"
  _       | _ => "th"
}

// A long rest is printed as one block, so a player needs to know how far into it a place is.
pub fn rest_text(part: Timeline, span: Span) -> Text? {
  index = part.index_at(span.start)
  rest = try part.bars[index].rest
  last_nth = rest.nth + part.index_at(span.end - 1) - index
  whole = "{rest.size}-bar rest"
  if rest.nth == 1 and last_nth >= rest.size {
    return if last_nth == rest.size { whole } else { none }
  }

  if last_nth > rest.size { return "from bar {rest.nth} of the {whole}" }
  if last_nth == rest.nth { return "bar {rest.nth} of the {whole}" }
  "bars {rest.nth}-{last_nth} of the {whole}"
}

pub fn landmarks_at(part: Timeline, tick: Tick) -> List<Text> {
  bar = part.bar_at(tick)
  if bar.span.start == tick { bar.landmarks } else { [] }
}

// Gives a length in quarter notes.
pub fn length_text(part: Timeline, ticks: Tick) -> Text { mixed_text(ticks, part.quarter) }

pub fn beats_in_words(part: Timeline, ticks: Tick) -> Text {
  length_text(part, ticks) + if ticks == part.quarter { " beat" } else { " beats" }
}
