// All of `notes --once`: decides which rows of a converted note may say "(every time)", and joins
// their lines. It relies on page.stet and layers.stet.
import ./concordance { Piece }
import ./editions { Editions }
import ./layers { Layers }
import ./note_lines { line_of }
import ./notes { Note }
import ./page { Page }
import ./timeline { Span }

pub type Pages { first: Page, second: Page }

pub fn Pages.new(editions: Editions) -> Pages {
  Pages { first: Page(editions.first), second: Page(editions.second) }
}

// Returns the lines of a note, given its rows.
pub fn Pages.lines_of(self, editions: Editions, note: Note, rows: [Piece]) -> List<List<Text>> {
  // No row is lost, and there's no other line.
  claim every row in rows {
    result.has(line_of(editions, note, row, :this_time))
      or result.has(line_of(editions, note, row, :every_time))
  }

  claim every line in result {
    any row in rows {
      line == line_of(editions, note, row, :this_time)
        or line == line_of(editions, note, row, :every_time)
    }
  }

  joined_lines(editions, note, rows, @hold_every_time(editions, rows))
}

// Rows that differ only in their times through share a line, where the first of them stands. But
// that says "(every time)", so they stay apart unless `holds_every_time` says that it's true.
fn joined_lines(
  editions: Editions,
  note: Note,
  rows: [Piece],
  holds_every_time: [Bool],
) -> List<List<Text>> {
  require holds_every_time.size == rows.size

  // No row is lost, and only one that holds every time gives up its own time through.
  claim every i in 0..rows.size {
    result.has(line_of(editions, note, rows[i], :this_time))
      or (holds_every_time[i] and result.has(line_of(editions, note, rows[i], :every_time)))
  }

  claim every line in result {
    any i in 0..rows.size {
      line == line_of(editions, note, rows[i], :this_time)
        or (holds_every_time[i] and line == line_of(editions, note, rows[i], :every_time))
    }
  }

  shared = rows.map(row => line_of(editions, note, row, :every_time))
  var sharers = Map<List<Text>, Int>()
  for line in shared { sharers.increment(line) }

  var lines = List<List<Text>>(), printed = Set<List<Text>>()
  for index, row in rows {
    invariant every done in printed { lines.has(done) }

    line = shared[index]
    if sharers[line] == 1 or not holds_every_time[index] {
      lines.push(line_of(editions, note, row, :this_time))
    } else if printed.add(line) {
      lines.push(line)
    }
  }

  lines
}

// A row without its times through: a span of the first page, and what becomes of it.
data Mark { source: Span, outcome: Outcome }

type Outcome =
  | shifted(Int)  // It's so many ticks further into the second page.
  | lacking
  | unsure

// Says of each of a note's rows whether it's true of every time through, in both parts. That takes
// rows with its outcome, long or short, for all the time that either player spends at its place.
fn Pages.hold_every_time(self, editions: Editions, rows: [Piece]) -> List<Bool> {
  marks = rows.map(row => @mark_of(editions, row))
  indexes = List.filled_by(rows.size, index => index)
  var holds = List.filled(rows.size, false)
  for outcome, alike in indexes.group_by(index => marks[index].outcome) {
    marked = Layers(alike.map(index => marks[index].source))
    for index in alike {
      source = marks[index].source
      holds[index] = @is_all_played(source, outcome, marked.ticks_in(source))
    }
  }

  holds
}

fn Pages.mark_of(self, editions: Editions, row: Piece) -> Mark {
  source = @first.locate(editions.first, row.source)
  outcome: Outcome = match row.target {
    some(target) => :shifted(@second.locate(editions.second, target).start - source.start)
    none => if row.passage.kind is :unsure { :unsure } else { :lacking }
  }

  Mark { source, outcome }
}

// No two rows share any music, so if they last as long as all the times through, they have them
// all.
fn Pages.is_all_played(self, source: Span, outcome: Outcome, ticks: Int) -> Bool {
  ticks == @first.ticks_played(source) and match outcome {
    :shifted(shift) =>
      ticks == @second.ticks_played(Span { start: source.start + shift, end: source.end + shift })
    :lacking | :unsure => true
  }
}
