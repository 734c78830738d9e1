// The result of aligning two parts, and how a place is carried from the first to the second.
import ./timeline { Span, Tick }

pub type Kind =
  | paired   // the same music in both parts
  | padding  // beats with which only one part fills up its opening or closing bar
  | missing  // music that only one part has
  | unsure   // a stretch with a cut in it, which the typed parts don't locate

// What an alignment decides about the next ticks of each part.
pub data Step { kind: Kind, first: Tick, second: Tick }

pub spec fn Step.is_even(self) -> Bool { @kind is not :paired or @first == @second }

pub data Passage { kind: Kind, first: Span, second: Span }

pub fn Passage.is_cut(self) -> Bool { @kind is :missing | :unsure }

// Whether the passages run from `start` to `end` in both parts, with no gap and no overlap.
pub spec fn follow_on(passages: [Passage], start: (Int, Int), end: (Int, Int)) -> Bool {
  (passages.last()?.first.end else start.0) == end.0
    and (passages.last()?.second.end else start.1) == end.1
    and every i in 0..passages.size {
      passages[i].first.start == (if i == 0 { start.0 } else { passages[i - 1].first.end })
        and passages[i].second.start == (if i == 0 { start.1 } else { passages[i - 1].second.end })
    }
}

// Whether both are paired, and this lies equally far into the other in both parts, at both ends.
pub spec fn Passage.is_paired_within(self, whole: Passage) -> Bool {
  @kind is :paired
    and whole.kind is :paired
    and whole.first.start <= @first.start < @first.end <= whole.first.end
    and @second.start - whole.second.start == @first.start - whole.first.start
    and @second.end - @second.start == @first.end - @first.start
}

pub type Concordance { pub readonly passages: List<Passage>, first_end: Tick, second_end: Tick }
  // Paired passages last equally long.
  claim every passage in @passages {
    if passage.kind is :paired { passage.first.size() == passage.second.size() }
  }
  // The passages follow on from each other in both parts, with no gap and no overlap.
  claim every i in 0..@passages.size {
    @passages[i].first.start == (if i == 0 { 0 } else { @passages[i - 1].first.end })
      and @passages[i].second.start == (if i == 0 { 0 } else { @passages[i - 1].second.end })
  }
  claim @first_end == (@passages.last()?.first.end else 0)
  claim @second_end == (@passages.last()?.second.end else 0)
  claim every j in 0..@passages.size {
    @passages[j].first.end <= @first_end
      and every i in 0..j { @passages[i].first.end <= @passages[j].first.start }
  }
  claim every j in 0..@passages.size {
    @passages[j].second.end <= @second_end
      and every i in 0..j { @passages[i].second.end <= @passages[j].second.start }
  }

pub fn Concordance.new() -> Concordance {
  Concordance { passages: [], first_end: 0, second_end: 0 }
}

pub fn Concordance.ends(self) -> (Tick, Tick) {
  claim follow_on(@passages, (0, 0), (result.0, result.1))

  (@first_end, @second_end)
}

pub fn Concordance.has_cut(self) -> Bool { @passages.any(passage => passage.is_cut()) }

pub fn Concordance.add(edit self, step: Step) {
  require step.kind is not :paired or step.first == step.second
  proved require step.is_even()
  claim @ends() == ((old self).ends().0 + step.first, (old self).ends().1 + step.second)

  // Joining passages never changes what was decided about any music, or where it's paired.
  claim every before in old @passages {
    any passage in @passages { passage.takes_in(before) }
  }

  claim if step.first > 0 or step.second > 0 {
    @passages.last() is some(last)
      and last.kind == step.kind
      and last.first.start <= (old self).ends().0
      and last.second.start <= (old self).ends().1
  }

  if step.first == 0 and step.second == 0 { return }
  var first_start = @first_end, second_start = @second_end
  if @passages.last() is some(last) and last.is_continued_by(step) {
    first_start = last.first.start
    second_start = last.second.start
    _ = @passages.pop()
  }

  @first_end += step.first
  @second_end += step.second
  @passages.push(Passage {
    kind: step.kind,
    first: Span { start: first_start, end: @first_end },
    second: Span { start: second_start, end: @second_end },
  })
}

spec fn Passage.takes_in(self, other: Passage) -> Bool {
  @kind == other.kind
    and (@first.start, @second.start) == (other.first.start, other.second.start)
    and @first.end >= other.first.end
    and @second.end >= other.second.end
}

fn Passage.is_continued_by(self, step: Step) -> Bool {
  is_same_part_missing = (@first.size() == 0) == (step.first == 0)
  @kind == step.kind and (@kind is :paired or (@kind is :missing and is_same_part_missing))
}

// Some of a span of the first part, with the passage that it's in and its place in the second part.
pub data Piece { source: Span, passage: Passage, target: Span? }

pub fn Concordance.carry(self, span: Span) -> List<Piece> {
  // Nothing of the span is lost, and nothing is added or given twice.
  claim if span.end <= @ends().0 { result.sum(piece => piece.source.size()) == span.size() }
  claim every tick in span.start..min(span.end, @ends().0) { has_tick(result, tick) }
  claim every piece in result {
    span.start <= piece.source.start < piece.source.end <= span.end
  }

  claim every i in 1..result.size { result[i - 1].source.end <= result[i].source.start }

  // Just the pieces of paired passages get a place. It's as long, and as far into the passage.
  claim every piece in result { @passages.has(piece.passage) and is_carried_exactly(piece) }

  // Whatever touches a passage that the second part lacks, or may lack, is never given a place.
  claim every piece in result {
    every passage in @passages {
      if passage.kind is not :paired and passage.first.overlaps(piece.source) {
        piece.target is none
      }
    }
  }

  var pieces = List<Piece>()
  for index, passage in @passages {
    invariant pieces.sum(piece => piece.source.size())
      == (if index == 0 { 0 } else { @passages[index - 1].first.end }).clamp(span.start, span.end)
        - span.start

    invariant every tick in span.start..span.end {
      if index > 0 and tick < @passages[index - 1].first.end { has_tick(pieces, tick) }
    }

    start = max(span.start, passage.first.start)
    end = min(span.end, passage.first.end)
    if start >= end { continue }
    source = Span { start, end }
    target = if passage.kind is :paired { passage.in_second(source) } else { none }
    pieces.push(Piece { source, passage, target })
  }

  pieces
}

// Returns the counterpart of a span within this paired passage.
pub fn Passage.in_second(self, span: Span) -> Span {
  claim result.start - @second.start == span.start - @first.start and result.size() == span.size()

  shift = @second.start - @first.start
  Span { start: span.start + shift, end: span.end + shift }
}

pub spec fn has_tick(pieces: [Piece], tick: Int) -> Bool {
  any piece in pieces { piece.source.has(tick) }
}

pub spec fn is_carried_exactly(piece: Piece) -> Bool {
  Passage { kind, first, second } = piece.passage
  first.start <= piece.source.start and piece.source.end <= first.end and match piece.target {
    none => kind is not :paired
    some(target) => kind is :paired
      and target.start - second.start == piece.source.start - first.start
      and second.end - target.end == first.end - piece.source.end
      and target.end - target.start == piece.source.end - piece.source.start
  }
}
