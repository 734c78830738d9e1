// A part as it sounds: its bars in playing order, measured in ticks from its first note.
import ./fraction { Count, Fraction, Positive, Uncountable }
import ./part { Label, Part, Rest }
import ./route { Route }

const max_tick = 1 << 56

pub type Tick = Int where 0 <= it <= max_tick

// The ticks from `start` up to, but not including, `end`.
pub data Span { start: Tick, end: Tick } where start <= end

pub fn Span.size(self) -> Tick { @end - @start }

pub fn Span.contains(self, other: Span) -> Bool { @start <= other.start and other.end <= @end }

pub data PlayedBar {
  printed: Size,  // its index among the printed bars
  label: Label,
  time: Int?,  // which time through, if that needs saying
  is_heard_before: Bool,
  span: Span,
  meter: Fraction,
  beat: Positive,       // the ticks in one of the meter's beats
  full_size: Positive,  // the ticks in one of the meter's bars
  offset: Int,          // the ticks between the downbeat and the start of a pickup
  rest: Rest?,
  landmarks: List<Text>,
}

// Returns the ticks between this bar's downbeat and `tick`.
pub fn PlayedBar.position(self, tick: Tick) -> Int { @offset + (tick - @span.start) }

pub fn PlayedBar.end_position(self) -> Int { @position(@span.end) }

// Each pass plays the body, and then its ending if it has one.
pub data Repeat { span: Span, bodies: List<Span> }

// Returns what's left out by going straight on after an earlier pass, as if it were the last.
pub fn Repeat.shortcuts(self) -> List<Span> {
  last = @bodies.size - 1
  @bodies[..last].map(body => Span { start: body.end, end: @bodies[last].end })
}

pub type Timeline {
  pub readonly name: Text,
  pub readonly bars: List<PlayedBar>,  // never empty
  pub readonly final_landmarks: List<Text>,
  pub readonly repeats: List<Repeat>,
  pub readonly quarter: Positive,  // the ticks in a quarter note
}

// Returns the numbers that have to divide the ticks in a whole note, for the part to be measured.
pub fn divisors(part: Part) -> List<Count> {
  var found = Set<Count>()
  found.add(4)
  for bar in part.bars { found.extend([bar.meter.bottom, bar.length.bottom]) }
  found.keys()
}

// `whole` is the ticks in a whole note, which each of the part's `divisors` has to divide.
pub fn Timeline.new(part: Part, route: Route, whole: Positive) -> Timeline {
  var needs_time = List.filled(part.bars.size, false)
  for visit in route.visits {
    if visit.time > 1 { needs_time[visit.bar] = true }
  }

  for repeat in route.repeats {
    for visit in route.visits[repeat.pass_starts[0]..repeat.end] { needs_time[visit.bar] = true }
  }

  var bars = List<PlayedBar>(), heard = Set<Size>(), start: Tick = 0
  returns = Set.of(route.repeats.flat_map(repeat => copy repeat.pass_starts[1..]))
  for index, visit in route.visits {
    bar = part.bars[visit.bar]
    size = bar.length.of(whole)
    full_size = bar.meter.of(whole)
    if max(size, full_size) > max_tick - start { fail Uncountable {} }
    bars.push(PlayedBar {
      printed: visit.bar,
      label: bar.label,
      time: if needs_time[visit.bar] { visit.time } else { none },
      is_heard_before: not heard.add(visit.bar),
      span: Span { start, end: start + size },
      meter: bar.meter,
      beat: Fraction { top: 1, bottom: bar.meter.bottom }.of(whole),
      full_size,
      offset: if bar.is_pickup { full_size - size } else { 0 },
      rest: bar.rest,
      landmarks: bar.landmarks[if returns.has(index) { bar.outer_landmarks } else { 0 }..],
    })

    start += size
  }

  repeats = route.repeats.map(repeat => Repeat {
    span: span_of(bars[repeat.pass_starts[0]..repeat.end]),
    bodies: repeat.pass_starts.map(first => span_of(bars[first..first + repeat.body_size])),
  })

  Timeline {
    name: part.name,
    bars,
    final_landmarks: part.final_landmarks,
    repeats,
    quarter: Fraction { top: 1, bottom: 4 }.of(whole),
  }
}

fn span_of(bars: [PlayedBar]) -> Span {
  Span { start: bars[0].span.start, end: bars[bars.size - 1].span.end }
}

pub fn Timeline.span(self) -> Span { span_of(@bars) }

// Returns the repeats that overlap the span.
pub fn Timeline.repeats_in(self, span: Span) -> [Repeat] {
  first = @repeats.partition_point(repeat => repeat.span.end <= span.start)
  @repeats[first..@repeats.partition_point(repeat => repeat.span.start < span.end)]
}

// Returns the index of the bar that's sounding at `tick`.
pub fn Timeline.index_at(self, tick: Tick) -> Size {
  @bars.partition_point(bar => bar.span.end <= tick)
}

pub fn Timeline.bar_at(self, tick: Tick) -> read PlayedBar { @bars[@index_at(tick)] }

// Returns the barlines inside `span` that `is_seam` accepts, given the bars on either side.
pub fn Timeline.seams(self, span: Span, is_seam: fn(PlayedBar, PlayedBar) -> Bool) -> List<Tick> {
  var seams = List<Tick>(), index = @index_at(span.start) + 1
  while index < @bars.size and @bars[index].span.start < span.end {
    if is_seam(@bars[index - 1], @bars[index]) { seams.push(@bars[index].span.start) }
    index += 1
  }

  seams
}

// Splits the span at each of the ticks, which are inside it, in any order.
pub fn Span.split_at(self, ticks: [Tick]) -> List<Span> {
  var pieces = List<Span>(), start = @start
  for end in ticks.sorted() + [@end] {
    if end > start { pieces.push(Span { start, end }) }
    start = end
  }

  pieces
}
