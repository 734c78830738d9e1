// A part as it sounds: its bars in playing order, measured in ticks from its first note.
import ./fraction { Count, Fraction, Positive, Uncountable }
import ./gaps { Gaps }
import ./part { Label, Part, Rest }
import ./route { Route, Visit }

const max_tick = 1 << 56

pub type Tick = Int where 0 <= it <= max_tick

// The ticks from `start` up to, but not including, `end`.
pub data Span { start: Tick, end: Tick } where start <= end

pub fn Span.size(self) -> Tick { @end - @start }

pub fn Span.contains(self, other: Span) -> Bool { @start <= other.start and other.end <= @end }

pub spec fn Span.has(self, tick: Int) -> Bool { @start <= tick < @end }

pub spec fn Span.overlaps(self, other: Span) -> Bool {
  max(@start, other.start) < min(@end, other.end)
}

// Whether the spans run from `start` to `end` in order, with no gap and no overlap.
pub spec fn run_through(spans: [Span], start: Int, end: Int) -> Bool {
  (spans.last()?.end else start) == end and every i in 0..spans.size {
    spans[i].start == (if i == 0 { start } else { spans[i - 1].end })
  }
}

pub data PlayedBar {
  printed: Size,  // its index among the printed bars
  label: Label,
  time: Int?,  // which time through, if that needs saying
  is_heard_before: Bool,
  span: Span,
  meter: Fraction,
  beat: Positive,       // the ticks in one of the meter's beats
  full_size: Positive,  // the ticks in one of the meter's bars
  offset: Int,          // the ticks between the downbeat and the start of a pickup
  is_pickup: Bool,      // What a gap leaves of any other bar may have an offset too.
  rest: Rest?,
  landmarks: List<Text>,
  landings: Size,  // how many of those were typed before the jump that leads here
}

// Returns the ticks between this bar's downbeat and `tick`.
pub fn PlayedBar.position(self, tick: Tick) -> Int { @offset + (tick - @span.start) }

pub fn PlayedBar.end_position(self) -> Int { @position(@span.end) }

// Each pass plays the body, and then its ending if it has one.
pub data Repeat {
  span: Span,
  bodies: List<Span>,
  last_landmarks: List<Text> = [],  // They're typed at the body's end, but go with the next bar.
}

// Returns what's left out by going straight on after an earlier pass, as if it were the last.
pub fn Repeat.shortcuts(self) -> List<Span> {
  last = @bodies.size - 1
  @bodies[..last].map(body => Span { start: body.end, end: @bodies[last].end })
}

pub type Timeline {
  pub readonly name: Text,
  pub readonly bars: List<PlayedBar>,
  pub readonly final_landmarks: List<Text>,
  pub readonly repeats: List<Repeat>,
  pub readonly quarter: Positive,  // the ticks in a quarter note
}
  // The bars follow each other from the first tick, and none is empty.
  claim @bars.size > 0
  claim every i in 0..@bars.size {
    @bars[i].span.start == (if i == 0 { 0 } else { @bars[i - 1].span.end })
  }
  claim every j in 0..@bars.size {
    @bars[j].span.start < @bars[j].span.end
      and every i in 0..j { @bars[i].span.end <= @bars[j].span.start }
  }
  // A bar that's played more than once always says which time through it is, and never the same.
  claim every j in 0..@bars.size {
    every i in 0..j {
      if @bars[i].printed == @bars[j].printed {
        @bars[i].time is some(earlier) and @bars[j].time is some(later) and earlier < later
      }
    }
  }

// Whether the player goes straight through the span, on one time through.
pub spec fn Timeline.is_one_time_through(self, span: Span) -> Bool {
  every i in 1..@bars.size {
    if span.start < @bars[i].span.start < span.end {
      @bars[i].printed == @bars[i - 1].printed + 1 and @bars[i].time == @bars[i - 1].time
    }
  }
}

spec fn PlayedBar.plays(self, visit: Visit, part: Part, whole: Int) -> Bool {
  bar = part.bars.get(visit.bar) else return false
  @printed == visit.bar
    and @label == bar.label
    and (@time else 1) == visit.time
    and (@span.end - @span.start) * bar.length.bottom == whole * bar.length.top
    and @full_size * bar.meter.bottom == whole * bar.meter.top
    and @beat * bar.meter.bottom == whole
    and if bar.is_pickup { @offset + (@span.end - @span.start) == @full_size } else { @offset == 0 }
}

// Returns the numbers that have to divide the ticks in a whole note, for the part to be measured.
pub fn divisors(part: Part) -> List<Count> {
  var found = Set<Count>()
  found.add(4)
  for bar in part.bars { found.extend([bar.meter.bottom, bar.length.bottom]) }
  found.keys()
}

// `whole` is the ticks in a whole note, which each of the part's `divisors` has to divide.
pub fn Timeline.new(part: Part, route: Route, whole: Positive) -> Timeline {
  // Each visit becomes a bar with its own number and time through, and exactly its typed length.
  claim if succeeds {
    result.bars.size == route.visits.size
      and every i in 0..result.bars.size { result.bars[i].plays(route.visits[i], part, whole) }
  }

  claim if succeeds { 4 * result.quarter == whole }

  needs_time = bars_with_times(part, route)
  var bars = List<PlayedBar>(), heard = Set<Size>(), start: Tick = 0
  returns = Set.of(route.repeats.flat_map(repeat => copy repeat.pass_starts[1..]))
  for index, visit in route.visits {
    invariant bars.size == index and start == (bars.last()?.span.end else 0)
    invariant every i in 0..index {
      bars[i].plays(route.visits[i], part, whole)
        and (bars[i].time is not none) == needs_time[route.visits[i].bar]
    }

    bar = part.bars[visit.bar]
    size = bar.length.of(whole)
    full_size = bar.meter.of(whole)
    if max(size, full_size) > max_tick - start { fail Uncountable {} }
    passed = bar.landmarks[if returns.has(index) { bar.outer_landmarks } else { 0 }..]
    landings: List<Text> = route.landings.get(index) else []
    bars.push(PlayedBar {
      printed: visit.bar,
      label: bar.label,
      time: if needs_time[visit.bar] { visit.time } else { none },
      is_heard_before: not heard.add(visit.bar),
      span: Span { start, end: start + size },
      meter: bar.meter,
      beat: Fraction { top: 1, bottom: bar.meter.bottom }.of(whole),
      full_size,
      offset: if bar.is_pickup { full_size - size } else { 0 },
      is_pickup: bar.is_pickup,
      rest: bar.rest,
      landings: landings.size,
      landmarks: landings + passed,
    })

    start += size
  }

  repeats = route.repeats.map(repeat => Repeat {
    span: span_of(bars[repeat.pass_starts[0]..repeat.end]),
    bodies: repeat.pass_starts.map(first => span_of(bars[first..first + repeat.body_size])),
    last_landmarks: repeat.last_landmarks,
  })

  Timeline {
    name: part.name,
    bars,
    final_landmarks: part.final_landmarks,
    repeats,
    quarter: Fraction { top: 1, bottom: 4 }.of(whole),
  }
}

// Returns the part as though the gaps weren't played, or none if that leaves nothing. It's only for
// aligning: a gap may leave two pieces of one bar, so `time` just counts the pieces.
pub fn Timeline.without(self, gaps: Gaps) -> Timeline? {
  var bars = List<PlayedBar>(), heard = Set<Size>(), waiting = List<Text>(), start: Tick = 0
  for bar in @bars {
    if not gaps.surround(bar.span.start, bar.span.start) { waiting.extend(bar.landmarks) }
    pieces = gaps.rest_of(bar.span)
    if pieces.is_empty() { continue }
    is_heard_before = not heard.add(bar.printed)
    for piece in pieces {
      invariant are_laid_out(bars, start)

      bars.push(PlayedBar {
        ..bar,
        time: bars.size + 1,
        is_heard_before,
        span: Span { start, end: start + piece.size() },
        offset: bar.position(piece.start),
        landmarks: replace(edit waiting, []),
        landings: 0,
      })

      start += piece.size()
    }
  }

  if bars.is_empty() { return none }
  repeats = @repeats.filter_map(repeat => {
    bodies = repeat.bodies.map(body => gaps.closed(body)).filter(body => body.size() > 0)
    if bodies.size < 2 { none } else { Repeat { ..repeat, span: gaps.closed(repeat.span), bodies } }
  })

  Timeline { ..self, bars, final_landmarks: waiting + @final_landmarks, repeats }
}

// Whether the pieces follow each other from the first tick up to `end`, and are counted in turn.
spec fn are_laid_out(pieces: [PlayedBar], end: Int) -> Bool {
  (pieces.last()?.span.end else 0) == end and every j in 0..pieces.size {
    pieces[j].time == j + 1
      and pieces[j].span.start == (if j == 0 { 0 } else { pieces[j - 1].span.end })
      and pieces[j].span.start < pieces[j].span.end <= end
      and every i in 0..j { pieces[i].span.end <= pieces[j].span.start }
  }
}

// Says which printed bars need a time through: those that are played again, and those in an ending.
fn bars_with_times(part: Part, route: Route) -> List<Bool> {
  claim result.size == part.bars.size
  claim every visit in route.visits {
    if visit.time > 1 { result.get(visit.bar) == true }
  }

  var needs_time = List.filled(part.bars.size, false)
  for visit in route.visits {
    if visit.time > 1 { needs_time[visit.bar] = true }
  }

  for repeat in route.repeats {
    for visit in route.visits[repeat.pass_starts[0]..repeat.end] { needs_time[visit.bar] = true }
  }

  needs_time
}

fn span_of(bars: [PlayedBar]) -> Span {
  Span { start: bars[0].span.start, end: bars[bars.size - 1].span.end }
}

pub fn Timeline.span(self) -> Span {
  claim result.start == 0 and result.end == @bars[@bars.size - 1].span.end

  span_of(@bars)
}

// Returns the repeats that overlap the span.
pub fn Timeline.repeats_in(self, span: Span) -> [Repeat] {
  first = @repeats.partition_point(repeat => repeat.span.end <= span.start)
  @repeats[first..@repeats.partition_point(repeat => repeat.span.start < span.end)]
}

// Returns the index of the bar that's sounding at `tick`.
pub fn Timeline.index_at(self, tick: Tick) -> Size {
  claim if tick < @span().end { result < @bars.size and @bars[result].span.has(tick) }
  claim if tick >= @span().end { result == @bars.size }

  @bars.partition_point(bar => bar.span.end <= tick)
}

pub fn Timeline.bar_at(self, tick: Tick) -> read PlayedBar { @bars[@index_at(tick)] }

// Returns the barlines inside `span` that `is_seam` accepts, given the bars on either side.
pub fn Timeline.seams(self, span: Span, is_seam: fn(PlayedBar, PlayedBar) -> Bool) -> List<Tick> {
  claim every tick in result { span.start < tick < span.end }
  claim every i in 1..@bars.size {
    if span.start < @bars[i].span.start < span.end and is_seam(@bars[i - 1], @bars[i]) {
      result.has(@bars[i].span.start)
    }
  }

  var seams = List<Tick>(), index = @index_at(span.start) + 1
  while index < @bars.size and @bars[index].span.start < span.end {
    invariant every i in 1..min(index, @bars.size) {
      if span.start < @bars[i].span.start and is_seam(@bars[i - 1], @bars[i]) {
        seams.has(@bars[i].span.start)
      }
    }

    if is_seam(@bars[index - 1], @bars[index]) { seams.push(@bars[index].span.start) }
    index += 1
  }

  seams
}

// Splits the span at each of the ticks, which are inside it, in any order.
pub fn Span.split_at(self, ticks: [Tick]) -> List<Span> {
  proved require every tick in ticks { @start <= tick <= @end }
  claim run_through(result, @start, @end)
  claim every tick in @start..@end {
    any piece in result { piece.has(tick) }
  }

  claim every piece in result { @start <= piece.start < piece.end <= @end }
  claim every piece in result {
    every tick in ticks { not (piece.start < tick < piece.end) }
  }

  ends = ticks.sorted() + [@end]
  var pieces = List<Span>(), start = @start
  for index, end in ends {
    invariant start == (if index == 0 { @start } else { ends[index - 1] })
    invariant run_through(pieces, @start, start)

    if end > start { pieces.push(Span { start, end }) }
    start = end
  }

  pieces
}
