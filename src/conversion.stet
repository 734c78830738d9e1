// Converts rehearsal notes from the first edition's places to the second's.
import unicode
import ./concordance { Passage, Piece, has_tick, is_carried_exactly }
import ./editions { Editions }
import ./every_time { Pages }
import ./note_lines { line_of }
import ./notes { Note }
import ./places { Times, is_jump }
import ./timeline { Span }

pub data Conversion { text: Text, is_flagged: Bool }

// If `times` is `:every_time`, a note has one line for a place that it has every time through.
pub fn convert(editions: Editions, notes: [Note], times: Times = :this_time) -> Conversion {
  claim if succeeds and table_of(editions, notes, times) returns listed {
    result.is_flagged == (listed.flagged > 0)
  }

  Table { lines, flagged } = table_of(editions, notes, times)
  heading: List<Text> = [editions.first.name, editions.second.name, "Note"]
  summary = "{notes.size.with_noun("note")}, {flagged} flagged."
  Conversion {
    text: "{unicode.format_table([heading] + lines, [])}\n{summary}\n",
    is_flagged: flagged > 0,
  }
}

// The cells of each line, and how many of the notes are flagged.
data Table { lines: List<List<Text>>, flagged: Int }

fn table_of(editions: Editions, notes: [Note], times: Times) -> Table {
  // No note is lost: each of its rows has a line, and there are no other lines.
  claim if succeeds {
    every note in notes { is_listed(editions, note, result.lines, times) }
  }

  claim if succeeds {
    every line in result.lines {
      any note in notes { is_line_of(editions, note, line, times) }
    }
  }

  claim if succeeds {
    result.flagged == notes.count(note => is_flagged(editions, note))
  }

  pages = if times is :every_time { Pages(editions) } else { none }
  var lines = List<List<Text>>(), flagged = 0
  for index, note in notes {
    invariant every done in notes[..index] { is_listed(editions, done, lines, times) }

    rows = rows_of(editions, note)
    if rows.any(row => row.target is none) { flagged += 1 }
    added = match pages {
      none => rows.map(row => line_of(editions, note, row, :this_time))
      some(both) => both.lines_of(editions, note, rows)
    }

    prove is_listed(editions, note, added, times)
    prove every line in added { is_line_of(editions, note, line, times) }
    lines.append(added)
  }

  Table { lines, flagged }
}

spec fn is_listed(editions: Editions, note: Note, lines: [List<Text>], times: Times) -> Bool {
  rows_of(editions, note) returns rows and every row in rows {
    lines.has(line_of(editions, note, row, :this_time))
      or lines.has(line_of(editions, note, row, times))
  }
}

spec fn is_line_of(editions: Editions, note: Note, line: List<Text>, times: Times) -> Bool {
  rows_of(editions, note) returns rows and any row in rows {
    line == line_of(editions, note, row, :this_time) or line == line_of(editions, note, row, times)
  }
}

spec fn is_flagged(editions: Editions, note: Note) -> Bool {
  rows_of(editions, note) returns rows and any row in rows { row.target is none }
}

// Carries a note to the second part, with a piece for each row that's printed.
fn rows_of(editions: Editions, note: Note) -> List<Piece> {
  // The rows have all of the note's music, once, in playing order, and nothing else.
  claim if succeeds { result.size > 0 and are_in_order(result) }
  claim if succeeds and note.spans(editions.first) returns spans {
    (every span in spans {
      every tick in span.start..span.end { has_tick(result, tick) }
    })
      and every row in result {
        any span in spans { span.contains(row.source) }
      }
  }

  claim if succeeds {
    every row in result {
      is_faithful(editions, row) and note.keeps_its_time(editions.first, row.source)
    }
  }

  // A row that touches music which the second part lacks, or may lack, is never given a place.
  claim if succeeds {
    every row in result {
      every passage in editions.concordance.passages {
        if passage.kind is not :paired and passage.first.overlaps(row.source) { row.target is none }
      }
    }
  }

  spans = note.spans(editions.first)
  var rows = List<Piece>()
  for index, span in spans {
    invariant are_in_order(rows)
    invariant if index == 0 {
      rows.size == 0
    } else {
      rows.size > 0 and rows[rows.size - 1].source.end <= spans[index - 1].end
    }

    invariant every done in spans[..index] {
      every tick in done.start..done.end { has_tick(rows, tick) }
    }

    invariant every row in rows {
      is_faithful(editions, row) and any done in spans { done.contains(row.source) }
    }

    carried = carry(editions, span)
    prove has_tick(carried, span.start)
    rows.append(carried)
  }

  rows
}

fn carry(editions: Editions, span: Span) -> List<Piece> {
  proved require span.end <= editions.first.span().end
  claim divide(editions, result, span)

  pieces = editions.concordance.carry(span)
  var rows = List<Piece>()
  for index, piece in pieces {
    invariant every row in rows { index > 0 and row.source.end <= pieces[index - 1].source.end }
    invariant every done in pieces[..index] {
      every tick in done.source.start..done.source.end { has_tick(rows, tick) }
    }

    rows.append(split(editions, piece))
  }

  rows
}

// Starts a new row wherever either part jumps, so that each row has one time through.
fn split(editions: Editions, piece: Piece) -> List<Piece> {
  proved require editions.concordance.passages.has(piece.passage) and is_carried_exactly(piece)
  claim divide(editions, result, piece.source)

  Piece { source, passage, target } = piece
  match target {
    none => source.split_at(editions.first.seams(source, is_jump))
      .map(span => Piece { source: span, passage, target: none })
    some(place) => editions
      .split(Passage { kind: :paired, first: source, second: place }, (_, _) => false)
      .map(row => Piece { source: row.first, passage, target: row.second })
  }
}

// Whether the rows have all of the span in order, and nothing else, and are each faithful.
spec fn divide(editions: Editions, rows: [Piece], span: Span) -> Bool {
  are_in_order(rows)
    and (every tick in span.start..span.end { has_tick(rows, tick) })
    and every row in rows { span.contains(row.source) and is_faithful(editions, row) }
}

spec fn are_in_order(rows: [Piece]) -> Bool {
  every i in 1..rows.size { rows[i - 1].source.end <= rows[i].source.start }
}

// Whether the row has just the place that the alignment gives it, if any, and is on one time
// through in both parts.
spec fn is_faithful(editions: Editions, row: Piece) -> Bool {
  row.source.start < row.source.end
    and editions.concordance.passages.has(row.passage)
    and is_carried_exactly(row)
    and editions.first.is_one_time_through(row.source)
    and if row.target is some(target) { editions.second.is_one_time_through(target) } else { true }
}
