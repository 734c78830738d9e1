// What notes.tests and excerpts.tests share.
import ./fraction { Uncountable }
import ./helpers { quarter, timeline_of }

pub const minuet = "time 3/4 pickup 1/4 |: bars 3 [1 bar :| [2 number 4 bar ] bars 2"

// Gives the spans that are found in the part, in quarter notes, or why the place is refused. A
// single tick is given as just its moment.
pub fn found_in(
  part_text: Str,
  find: fn(Timeline) -> List<Span> fails Mistake | Uncountable,
) -> Text {
  spans = find(timeline_of(part_text)) catch e {
    return match e {
      Mistake(mistake) => mistake.message
      else => "uncountable"
    }
  }

  spans
    .map(it => {
      start = fraction.mixed_text(it.start, quarter)
      if it.size() == 1 { start } else { "{start}..{fraction.mixed_text(it.end, quarter)}" }
    })
    .join(" ")
}
