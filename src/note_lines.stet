// Puts one row of a converted note into words.
import ./concordance { Passage, Piece }
import ./editions { Editions }
import ./notes { Note }
import ./places { Times }
import ./timeline { Span, Timeline }

pub fn line_of(editions: Editions, note: Note, row: Piece, times: Times) -> List<Text> {
  // The line has the note's text, and names the row's own places, or else says that it's flagged.
  claim result.size == 3 and result[2] == note.text
  claim result[0] == place_text(editions.first, note, row.source, times)
  claim match row.target {
    none => result[1].starts_with("FLAGGED")
    some(target) => result[1].starts_with(place_text(editions.second, note, target, times))
  }

  Editions { first, second, .. } = editions
  outcome = match row.target {
    none => "FLAGGED: {reason(row.passage)} {second.name}"
    some(target) => {
      rest = if places.rest_text(second, target) is some(text) { ", {text}" } else { "" }
      place_text(second, note, target, times) + rest
    }
  }

  [place_text(first, note, row.source, times), outcome, note.text]
}

fn reason(passage: Passage) -> Str {
  if passage.kind is :unsure { "can't be placed in" } else { "not in" }
}

fn place_text(part: Timeline, note: Note, span: Span, times: Times) -> Text {
  if note.beat() is none {
    places.span_text(part, span, times)
  } else {
    places.point_text(part, span.start, times)
  }
}
