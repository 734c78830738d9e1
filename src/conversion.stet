// Converts rehearsal notes from the first edition's places to the second's.
import unicode
import ./concordance { Passage, Piece, has_tick, is_carried_exactly }
import ./editions { Editions }
import ./every_time { Pages }
import ./notes { Note }
import ./places { Times, is_jump }
import ./timeline { Span, Timeline }

pub data Conversion { text: Text, is_flagged: Bool }

// With `joins_times`, a note has one line for a place that it has every time through.
pub fn convert(editions: Editions, notes: [Note], joins_times: Bool = false) -> Conversion {
  claim if succeeds and table_of(editions, notes, joins_times) returns listed {
    result.is_flagged == (listed.flagged > 0)
  }

  Table { lines, flagged } = table_of(editions, notes, joins_times)
  heading: List<Text> = [editions.first.name, editions.second.name, "Note"]
  summary = "{notes.size.with_noun("note")}, {flagged} flagged."
  Conversion {
    text: "{unicode.format_table([heading] + lines, [])}\n{summary}\n",
    is_flagged: flagged > 0,
  }
}

// The cells of each line, and how many of the notes are flagged.
data Table { lines: List<List<Text>>, flagged: Int }

fn table_of(editions: Editions, notes: [Note], joins_times: Bool) -> Table {
  // No note is lost: each of its rows has a line, and there are no other lines.
  claim if succeeds {
    every note in notes { is_listed(editions, note, result.lines, joins_times) }
  }

  claim if succeeds {
    every line in result.lines {
      any note in notes { is_line_of(editions, note, line, joins_times) }
    }
  }

  claim if succeeds {
    result.flagged == notes.count(note => is_flagged(editions, note))
  }

  pages = if joins_times { Pages(editions) } else { none }
  var lines = List<List<Text>>(), flagged = 0
  for note in notes {
    rows = rows_of(editions, note)
    if rows.any(row => row.target is none) { flagged += 1 }
    lines.append(match pages {
      none => rows.map(row => line_of(editions, note, row, :this_time))
      some(both) => joined_lines(editions, note, rows, both.hold_every_time(editions, rows))
    })
  }

  Table { lines, flagged }
}

// Rows that differ only in their times through share a line, where the first of them stands. But
// that says "(every time)", so they stay apart unless `holds_every_time` says that it's true.
fn joined_lines(
  editions: Editions,
  note: Note,
  rows: [Piece],
  holds_every_time: [Bool],
) -> List<List<Text>> {
  require holds_every_time.size == rows.size

  // No row is lost, and only one that holds every time gives up its own time through.
  claim every i in 0..rows.size {
    result.has(line_of(editions, note, rows[i], :this_time))
      or (holds_every_time[i] and result.has(line_of(editions, note, rows[i], :every_time)))
  }

  claim every line in result {
    any i in 0..rows.size {
      line == line_of(editions, note, rows[i], :this_time)
        or (holds_every_time[i] and line == line_of(editions, note, rows[i], :every_time))
    }
  }

  shared = rows.map(row => line_of(editions, note, row, :every_time))
  var sharers = Map<List<Text>, Int>()
  for line in shared { sharers.increment(line) }

  var lines = List<List<Text>>(), printed = Set<List<Text>>()
  for index, row in rows {
    invariant every done in printed { lines.has(done) }

    line = shared[index]
    if sharers[line] == 1 or not holds_every_time[index] {
      lines.push(line_of(editions, note, row, :this_time))
    } else if printed.add(line) {
      lines.push(line)
    }
  }

  lines
}

spec fn is_listed(editions: Editions, note: Note, lines: [List<Text>], joins_times: Bool) -> Bool {
  rows_of(editions, note) returns rows and every row in rows {
    lines.has(line_of(editions, note, row, :this_time))
      or (joins_times and lines.has(line_of(editions, note, row, :every_time)))
  }
}

spec fn is_line_of(editions: Editions, note: Note, line: List<Text>, joins_times: Bool) -> Bool {
  rows_of(editions, note) returns rows and any row in rows {
    line == line_of(editions, note, row, :this_time)
      or (joins_times and line == line_of(editions, note, row, :every_time))
  }
}

spec fn is_flagged(editions: Editions, note: Note) -> Bool {
  rows_of(editions, note) returns rows and any row in rows { row.target is none }
}

// Carries a note to the second part, with a piece for each row that's printed.
fn rows_of(editions: Editions, note: Note) -> List<Piece> {
  // The rows have all of the note's music, once, in playing order, and nothing else.
  claim if succeeds { result.size > 0 and are_in_order(result) }
  claim if succeeds and note.spans(editions.first) returns spans {
    (every span in spans {
      every tick in span.start..span.end { has_tick(result, tick) }
    })
      and every row in result {
        any span in spans { span.contains(row.source) }
      }
  }

  claim if succeeds {
    every row in result {
      is_faithful(editions, row) and note.keeps_its_time(editions.first, row.source)
    }
  }

  // A row that touches music which the second part lacks, or may lack, is never given a place.
  claim if succeeds {
    every row in result {
      every passage in editions.concordance.passages {
        if passage.kind is not :paired and passage.first.overlaps(row.source) { row.target is none }
      }
    }
  }

  spans = note.spans(editions.first)
  var rows = List<Piece>()
  for index, span in spans {
    invariant are_in_order(rows)
    invariant if index == 0 {
      rows.size == 0
    } else {
      rows.size > 0 and rows[rows.size - 1].source.end <= spans[index - 1].end
    }

    invariant every done in spans[..index] {
      every tick in done.start..done.end { has_tick(rows, tick) }
    }

    invariant every row in rows {
      is_faithful(editions, row) and any done in spans { done.contains(row.source) }
    }

    carried = carry(editions, span)
    prove has_tick(carried, span.start)
    rows.append(carried)
  }

  rows
}

fn carry(editions: Editions, span: Span) -> List<Piece> {
  proved require span.end <= editions.first.span().end
  claim divide(editions, result, span)

  pieces = editions.concordance.carry(span)
  var rows = List<Piece>()
  for index, piece in pieces {
    invariant every row in rows { index > 0 and row.source.end <= pieces[index - 1].source.end }
    invariant every done in pieces[..index] {
      every tick in done.source.start..done.source.end { has_tick(rows, tick) }
    }

    rows.append(split(editions, piece))
  }

  rows
}

// Starts a new row wherever either part jumps, so that each row has one time through.
fn split(editions: Editions, piece: Piece) -> List<Piece> {
  proved require editions.concordance.passages.has(piece.passage) and is_carried_exactly(piece)
  claim divide(editions, result, piece.source)

  Piece { source, passage, target } = piece
  match target {
    none => source.split_at(editions.first.seams(source, is_jump))
      .map(span => Piece { source: span, passage, target: none })
    some(place) => editions
      .split(Passage { kind: :paired, first: source, second: place }, (_, _) => false)
      .map(row => Piece { source: row.first, passage, target: row.second })
  }
}

// Whether the rows have all of the span in order, and nothing else, and are each faithful.
spec fn divide(editions: Editions, rows: [Piece], span: Span) -> Bool {
  are_in_order(rows)
    and (every tick in span.start..span.end { has_tick(rows, tick) })
    and every row in rows { span.contains(row.source) and is_faithful(editions, row) }
}

spec fn are_in_order(rows: [Piece]) -> Bool {
  every i in 1..rows.size { rows[i - 1].source.end <= rows[i].source.start }
}

// Whether the row has just the place that the alignment gives it, if any, and is on one time
// through in both parts.
spec fn is_faithful(editions: Editions, row: Piece) -> Bool {
  row.source.start < row.source.end
    and editions.concordance.passages.has(row.passage)
    and is_carried_exactly(row)
    and editions.first.is_one_time_through(row.source)
    and if row.target is some(target) { editions.second.is_one_time_through(target) } else { true }
}

fn line_of(editions: Editions, note: Note, row: Piece, times: Times) -> List<Text> {
  // The line has the note's text, and names the row's own places, or else says that it's flagged.
  claim result.size == 3 and result[2] == note.text
  claim result[0] == place_text(editions.first, note, row.source, times)
  claim match row.target {
    none => result[1].starts_with("FLAGGED")
    some(target) => result[1].starts_with(place_text(editions.second, note, target, times))
  }

  Editions { first, second, .. } = editions
  outcome = match row.target {
    none => "FLAGGED: {reason(row.passage)} {second.name}"
    some(target) => {
      rest = if places.rest_text(second, target) is some(text) { ", {text}" } else { "" }
      place_text(second, note, target, times) + rest
    }
  }

  [place_text(first, note, row.source, times), outcome, note.text]
}

fn reason(passage: Passage) -> Str {
  if passage.kind is :unsure { "can't be placed in" } else { "not in" }
}

fn place_text(part: Timeline, note: Note, span: Span, times: Times) -> Text {
  if note.beat() is none {
    places.span_text(part, span, times)
  } else {
    places.point_text(part, span.start, times)
  }
}
