// What the players have agreed about two parts, and whether it can all be true.
import ./anchors { Stretch }
import ./concordance { Concordance, Passage }
import ./gaps { Gaps }
import ./timeline { Span }

// Some lines of an agreed file, in ticks. Each of `same` is equally long in both parts.
pub data Statements {
  same: List<Stretch> = [],
  only_first: List<Span> = [],
  only_second: List<Span> = [],
}

pub table Contradiction | text: Str {
  crossing              | "they cross in playing order"
  second_counterpart    | "they give some music two counterparts"
  paired_and_lacking    | "they have some music both paired and lacking"
}

// Statements that can all be true. It's the same in whatever order they were made.
pub type Agreed {
  pub readonly same: List<Stretch>,  // in playing order in both parts
  pub readonly only_first: Gaps,
  pub readonly only_second: Gaps,
}

pub fn Agreed.new(said: Statements) -> Agreed {
  claim if succeeds { result.has_all_of(said) }

  (same, only_first, only_second) =
    (in_order(said.same), Gaps(said.only_first), Gaps(said.only_second))
  for stretch in same {
    if only_first.across(stretch.first).size > 0 or only_second.across(stretch.second).size > 0 {
      fail Contradiction.paired_and_lacking
    }
  }

  Agreed { same, only_first, only_second }
}

pub fn Agreed.nothing() -> Agreed {
  Agreed { same: [], only_first: Gaps([]), only_second: Gaps([]) }
}

// Whether nothing that was said is lost or moved.
spec fn Agreed.has_all_of(self, said: Statements) -> Bool {
  (every stretch in said.same { is_within(stretch, @same) })
    and (every span in said.only_first { @only_first.cover(span) })
    and every span in said.only_second { @only_second.cover(span) }
}

// Whether the stretch is some of one of the others, and as far into it in both parts.
spec fn is_within(stretch: Stretch, others: [Stretch]) -> Bool {
  any other in others {
    other.first.contains(stretch.first)
      and stretch.first.start - other.first.start == stretch.second.start - other.second.start
  }
}

// Whether agreed music is paired just as was said, and no lacking music is paired with anything.
pub spec fn Agreed.holds_in(self, concordance: Concordance) -> Bool {
  (every stretch in @same {
    any passage in concordance.passages { pairs(passage, stretch) }
  })
    and every passage in concordance.passages {
      if passage.kind is :paired {
        (every gap in @only_first.spans { not passage.first.overlaps(gap) })
          and every gap in @only_second.spans { not passage.second.overlaps(gap) }
      }
    }
}

spec fn pairs(passage: Passage, stretch: Stretch) -> Bool {
  passage.kind is :paired
    and passage.first.start <= stretch.first.start
    and stretch.first.end <= passage.first.end
    and stretch.first.start - passage.first.start == stretch.second.start - passage.second.start
    and stretch.first.end - passage.first.start == stretch.second.end - passage.second.start
}

pub fn Agreed.is_kept_by(self, concordance: Concordance) -> Bool {
  claim if result { @holds_in(concordance) }

  passages = concordance.passages
  @same.all(stretch => is_paired(passages, stretch))
    and @only_first.spans.all(gap => is_unpaired(passages, gap, passage => passage.first))
    and @only_second.spans.all(gap => is_unpaired(passages, gap, passage => passage.second))
}

fn is_paired(passages: [Passage], stretch: Stretch) -> Bool {
  index = passages.partition_point(passage => passage.first.end <= stretch.first.start)
  passage = passages.get(index) else return false
  passage.kind is :paired
    and passage.first.contains(stretch.first)
    and passage.in_second(stretch.first) == stretch.second
}

// `side` gives a passage's span in the part that has the gap.
fn is_unpaired(passages: [Passage], gap: Span, side: fn(Passage) -> Span) -> Bool {
  index = passages.partition_point(passage => side(passage).end <= gap.start)
  passage = passages.get(index) else return false
  passage.kind is not :paired and side(passage).contains(gap)
}

// Pairs two places beat for beat. Each is its spans in playing order, and they last equally long.
pub fn beat_for_beat(ours: [Span], theirs: [Span]) -> List<Stretch> {
  var same = List<Stretch>(), index = 0, used = 0
  for span in ours {
    var start = span.start
    while start < span.end {
      their_start = theirs[index].start + used
      size = min(span.end - start, theirs[index].end - their_start)
      same.push(Stretch {
        first: Span { start, end: start + size },
        second: Span { start: their_start, end: their_start + size },
      })

      start += size
      used += size
      if used == theirs[index].size() {
        index += 1
        used = 0
      }
    }
  }

  same
}

// Sorts the stretches, and joins those that overlap or run on from each other.
fn in_order(stretches: [Stretch]) -> List<Stretch> {
  claim if succeeds {
    every stretch in stretches { is_within(stretch, result) }
  }

  var joined = List<Stretch>()
  sorted = stretches.sorted_by(stretch => stretch.first.start)
  for index, next in sorted {
    invariant if joined.last() is some(last) {
      index > 0 and last.first.start <= sorted[index - 1].first.start
    }

    invariant every done in sorted[..index] { is_within(done, joined) }

    if edit joined.last() is some(last) {
      if next.start().lead() == last.start().lead() and next.first.start <= last.first.end {
        last.first.end = max(last.first.end, next.first.end)
        last.second.end = max(last.second.end, next.second.end)
        continue
      }

      if overlap(last.first, next.first) or overlap(last.second, next.second) {
        fail Contradiction.second_counterpart
      }

      if next.second.start < last.second.end { fail Contradiction.crossing }
    }

    joined.push(next)
  }

  joined
}

fn overlap(a: Span, b: Span) -> Bool { a.start < b.end and b.start < a.end }

// The first line that contradicts those above it, and the first of those that it contradicts.
pub data Clash { later: Size, earlier: Size, contradiction: Contradiction }

// Fails with the indexes of two lines, if they can't all be true.
pub fn combine(lines: [Statements]) -> Agreed {
  claim if succeeds {
    every line in lines { result.has_all_of(line) }
  }

  Agreed(together(lines)) catch _ { fail first_clash(lines) }
}

// It only ever takes two lines to make a contradiction, and no further line can undo one.
fn first_clash(lines: [Statements]) -> Clash {
  indexes = List.filled_by(lines.size, index => index)
  later = indexes.partition_point(last => contradiction_in(lines[..last + 1]) is none)
  earlier = indexes[..later].partition_point(last => {
    contradiction_in(lines[..last + 1] + [lines[later]]) is none
  })

  contradiction = contradiction_in([lines[earlier], lines[later]]) else panic("those two agree")
  Clash { later, earlier, contradiction }
}

fn contradiction_in(lines: [Statements]) -> Contradiction? {
  _ = Agreed(together(lines)) catch found { return found }
  none
}

fn together(lines: [Statements]) -> Statements {
  Statements {
    same: lines.flat_map(line => line.same),
    only_first: lines.flat_map(line => line.only_first),
    only_second: lines.flat_map(line => line.only_second),
  }
}
