import ./part
import ./route
import ./timeline { Span, Timeline }

// Tests count 24 ticks to the quarter note.
pub const quarter = 24

pub fn timeline_of(text: Str, name: Str = "A") -> Timeline {
  typed = part.parse(text, name)
  Timeline(typed, route.unfold(typed), 4 * quarter)
}

pub fn span(start: Int, end: Int) -> Span { Span { start, end } }

pub fn quarters(start: Int, end: Int) -> Span { span(start * quarter, end * quarter) }

// Splits a line of a printed table.
pub fn cells_of(line: Str) -> List<Str> {
  line.split_text("  ").map(cell => cell.trim()).filter(cell => not cell.is_empty())
}
