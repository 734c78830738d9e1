// Converts rehearsal notes from the first edition's places to the second's.
import unicode
import ./concordance { Passage, Piece }
import ./editions { Editions }
import ./notes { Note }
import ./places { is_jump }
import ./timeline { Span, Timeline }

pub data Conversion { text: Text, is_flagged: Bool }

pub fn convert(editions: Editions, notes: [Note]) -> Conversion {
  var rows: List<List<Text>> = [[editions.first.name, editions.second.name, "Note"]]
  var flagged = 0
  for note in notes {
    pieces = note.spans(editions.first).flat_map(span => editions.concordance.carry(span))
    if pieces.any(piece => piece.target is none) { flagged += 1 }
    for piece in pieces { rows.append(rows_of(editions, note, piece)) }
  }

  summary = "{notes.size.with_noun("note")}, {flagged} flagged."
  Conversion { text: "{unicode.format_table(rows, [])}\n{summary}\n", is_flagged: flagged > 0 }
}

// Starts a new row wherever either part jumps, so that each row has one time through.
fn rows_of(editions: Editions, note: Note, piece: Piece) -> List<List<Text>> {
  require piece.target is none or piece.target?.size() == piece.source.size()

  Editions { first, second, .. } = editions
  target = piece.target
    else return piece.source.split_at(first.seams(piece.source, is_jump)).map(span => {
      [place_text(first, note, span), "FLAGGED: {reason(piece.passage)} {second.name}", note.text]
    })

  editions
    .split(Passage { kind: :paired, first: piece.source, second: target }, (_, _) => false)
    .map(row => {
      rest = if places.rest_text(second, row.second) is some(text) { ", {text}" } else { "" }
      [place_text(first, note, row.first), place_text(second, note, row.second) + rest, note.text]
    })
}

fn reason(passage: Passage) -> Str {
  if passage.kind is :unsure { "can't be placed in" } else { "not in" }
}

fn place_text(part: Timeline, note: Note, span: Span) -> Text {
  if note.place.beat is none {
    places.span_text(part, span)
  } else {
    places.point_text(part, span.start)
  }
}
