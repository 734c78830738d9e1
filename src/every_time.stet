// Decides which rows of a converted note may say "(every time)".
import ./concordance { Piece }
import ./editions { Editions }
import ./layers { Layers }
import ./page { Page }
import ./timeline { Span }

pub type Pages { first: Page, second: Page }

pub fn Pages.new(editions: Editions) -> Pages {
  Pages { first: Page(editions.first), second: Page(editions.second) }
}

// A row without its times through: a span of the first page, and what becomes of it.
data Mark { source: Span, outcome: Outcome }

type Outcome =
  | shifted(Int)  // It's so many ticks further into the second page.
  | lacking
  | unsure

// Says of each of a note's rows whether it's true of every time through, in both parts. That takes
// rows with its outcome, long or short, for all the time that either player spends at its place.
pub fn Pages.hold_every_time(self, editions: Editions, rows: [Piece]) -> List<Bool> {
  marks = rows.map(row => @mark_of(editions, row))
  indexes = List.filled_by(rows.size, index => index)
  var holds = List.filled(rows.size, false)
  for outcome, alike in indexes.group_by(index => marks[index].outcome) {
    marked = Layers(alike.map(index => marks[index].source))
    for index in alike {
      source = marks[index].source
      holds[index] = @is_all_played(source, outcome, marked.ticks_in(source))
    }
  }

  holds
}

fn Pages.mark_of(self, editions: Editions, row: Piece) -> Mark {
  source = @first.locate(editions.first, row.source)
  outcome: Outcome = match row.target {
    some(target) => :shifted(@second.locate(editions.second, target).start - source.start)
    none => if row.passage.kind is :unsure { :unsure } else { :lacking }
  }

  Mark { source, outcome }
}

// No two rows share any music, so if they last as long as all the times through, they have them
// all.
fn Pages.is_all_played(self, source: Span, outcome: Outcome, ticks: Int) -> Bool {
  ticks == @first.ticks_played(source) and match outcome {
    :shifted(shift) =>
      ticks == @second.ticks_played(Span { start: source.start + shift, end: source.end + shift })
    :lacking | :unsure => true
  }
}
