// The tests of each rule for aligning are beside its module, where they import `aligned`.
import ./agreed_file
import ./helpers { timeline_of }
import ./places
import ./timeline { Span }

fn side_text(part: Timeline, span: Span) -> Text {
  if span.size() == 0 { "-" } else { places.span_text(part, span) }
}

// Gives each passage, with = for paired, ! for missing, ? for unsure and ~ for padding. The `lines`
// are those of an agreed file.
pub fn aligned(first_text: Str, second_text: Str, lines: [Str] = []) -> Text {
  (first, second) = (timeline_of("time 4/4 {first_text}"), timeline_of("time 4/4 {second_text}"))
  said = agreed_file.parse("\"A\" = \"B\"\n{lines.join("\n")}", "A", "B").measure(first, second)
  align(first, second, said).passages
    .map(passage => {
      sign = match passage.kind {
        :paired => "="
        :missing => "!"
        :unsure => "?"
        :padding => "~"
      }

      "{side_text(first, passage.first)} {sign} {side_text(second, passage.second)}"
    })
    .join(" | ")
}

test "a written-out repeat isn't a cut" {
  expect aligned(`"Allegro" |: bars 7 [1 bar :| [2 bar ] rest 4`, `"Allegro" rest 3 bars 17`)
    == "1 (1st time) to 13 = 1-20"
}

test "a pickup that's counted isn't a cut" {
  expect aligned("pickup 1/4 bars 8", "pickup 1/4 counted bars 8")
    == "0 beat 4 to 8 = 1 beat 4 to 9"
}

test "a passage that's barred differently isn't a cut" {
  expect aligned(
    `time 3/4 bar "A" time 2/4 bars 8 "B" time 4/4 bar`,
    `time 3/4 bar "A" time 4/4 bars 4 "B" bar`,
  ) == "1-10 = 1-6"
}
