// What the players have agreed about two parts, and whether it can all be true.
import ./anchors { Stretch }
import ./concordance { Concordance }
import ./timeline { Span }

// Some lines of an agreed file, in ticks. Each of `same` is equally long in both parts.
pub data Statements { same: List<Stretch> = [] }

pub table Contradiction | text: Str {
  crossing              | "they cross in playing order"
  second_counterpart    | "they give some music two counterparts"
}

// Statements that can all be true. It's the same in whatever order they were made.
pub type Agreed { pub readonly same: List<Stretch> }  // They're in playing order in both parts.

pub fn Agreed.new(said: Statements) -> Agreed { Agreed { same: in_order(said.same) } }

pub fn Agreed.nothing() -> Agreed { Agreed { same: [] } }

pub fn Agreed.is_kept_by(self, concordance: Concordance) -> Bool {
  passages = concordance.passages
  @same.all(stretch => {
    index = passages.partition_point(passage => passage.first.end <= stretch.first.start)
    passages.get(index) is some(passage)
      and passage.kind is :paired
      and passage.first.contains(stretch.first)
      and passage.in_second(stretch.first) == stretch.second
  })
}

// Pairs two places beat for beat. Each is its spans in playing order, and they last equally long.
pub fn beat_for_beat(ours: [Span], theirs: [Span]) -> List<Stretch> {
  var same = List<Stretch>(), index = 0, used = 0
  for span in ours {
    var start = span.start
    while start < span.end {
      their_start = theirs[index].start + used
      size = min(span.end - start, theirs[index].end - their_start)
      same.push(Stretch {
        first: Span { start, end: start + size },
        second: Span { start: their_start, end: their_start + size },
      })

      start += size
      used += size
      if used == theirs[index].size() {
        index += 1
        used = 0
      }
    }
  }

  same
}

// Sorts the stretches, and joins those that overlap or run on from each other.
fn in_order(stretches: [Stretch]) -> List<Stretch> {
  var joined = List<Stretch>()
  for next in stretches.sorted_by(stretch => stretch.first.start) {
    if edit joined.last() is some(last) {
      if next.start().lead() == last.start().lead() and next.first.start <= last.first.end {
        last.first.end = max(last.first.end, next.first.end)
        last.second.end = max(last.second.end, next.second.end)
        continue
      }

      if overlap(last.first, next.first) or overlap(last.second, next.second) {
        fail Contradiction.second_counterpart
      }

      if next.second.start < last.second.end { fail Contradiction.crossing }
    }

    joined.push(next)
  }

  joined
}

fn overlap(a: Span, b: Span) -> Bool { a.start < b.end and b.start < a.end }

// The first line that contradicts those above it, and the first of those that it contradicts.
pub data Clash { later: Size, earlier: Size, contradiction: Contradiction }

// Fails with the indexes of two lines, if they can't all be true.
pub fn combine(lines: [Statements]) -> Agreed {
  Agreed(together(lines)) catch _ { fail first_clash(lines) }
}

// It only ever takes two lines to make a contradiction, and no further line can undo one.
fn first_clash(lines: [Statements]) -> Clash {
  indexes = List.filled_by(lines.size, index => index)
  later = indexes.partition_point(last => contradiction_in(lines[..last + 1]) is none)
  earlier = indexes[..later].partition_point(last => {
    contradiction_in(lines[..last + 1] + [lines[later]]) is none
  })

  contradiction = contradiction_in([lines[earlier], lines[later]]) else panic("those two agree")
  Clash { later, earlier, contradiction }
}

fn contradiction_in(lines: [Statements]) -> Contradiction? {
  _ = Agreed(together(lines)) catch found { return found }
  none
}

fn together(lines: [Statements]) -> Statements {
  Statements { same: lines.flat_map(line => line.same) }
}
