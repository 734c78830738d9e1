// The tests of each rule for aligning are beside its module, where they import `aligned`.
import ./agreed_file
import ./helpers { timeline_of }
import ./places
import ./timeline { Span }

fn side_text(part: Timeline, span: Span) -> Text {
  if span.size() == 0 { "-" } else { places.span_text(part, span) }
}

// Gives each passage, with = for paired, ! for missing, ? for unsure and ~ for padding. The `lines`
// are those of an agreed file.
pub fn aligned(first_text: Str, second_text: Str, lines: [Str] = []) -> Text {
  (first, second) = (timeline_of("time 4/4 {first_text}"), timeline_of("time 4/4 {second_text}"))
  said = agreed_file.parse("\"A\" = \"B\"\n{lines.join("\n")}", "A", "B").measure(first, second)
  align(first, second, said).passages
    .map(passage => {
      sign = match passage.kind {
        :paired => "="
        :missing => "!"
        :unsure => "?"
        :padding => "~"
      }

      "{side_text(first, passage.first)} {sign} {side_text(second, passage.second)}"
    })
    .join(" | ")
}

test "a written-out repeat isn't a cut" {
  expect aligned(`"Allegro" |: bars 7 [1 bar :| [2 bar ] rest 4`, `"Allegro" rest 3 bars 17`)
    == "1 (1st time) to 13 = 1-20"
}

test "a pickup that's counted isn't a cut" {
  expect aligned("pickup 1/4 bars 8", "pickup 1/4 counted bars 8")
    == "0 beat 4 to 8 = 1 beat 4 to 9"
}

test "a passage that's barred differently isn't a cut" {
  expect aligned(
    `time 3/4 bar "A" time 2/4 bars 8 "B" time 4/4 bar`,
    `time 3/4 bar "A" time 4/4 bars 4 "B" bar`,
  ) == "1-10 = 1-6"
}

test "agreed music confines a cut, and locates it from either side" {
  expect aligned("bars 20", "bars 16", ["8 = 8"]) == "1-8 = 1-8 | 9-20 ? 9-16"
  expect aligned("bars 20", "bars 16", ["13 = 9", "8 = 8"]) == "1-8 = 1-8 | 9-12 ! - | 13-20 = 9-16"
}

test "a place in a repeat is paired on each time through" {
  expect aligned("|: bars 4 :|", "|: bars 3 :|", ["1-2 = 1-2", "4 = 3"])
    == "1-2 (1st time) = 1-2 (1st time) | 3 (1st time) ! - | 4 (1st time) to 2 (2nd time)"
      + " = 3 (1st time) to 2 (2nd time) | 3 (2nd time) ! - | 4 (2nd time) = 3 (2nd time)"
}

test "agreed music outranks landmarks, which aren't matched across it" {
  (early, late) = (`bars 8 "X" bars 8`, `bars 12 "X" bars 4`)
  expect aligned(early, late, [each("10 = 10", "1-16 = 1-16")]) == "1-16 = 1-16"
  expect aligned(early, late, ["2 = 2"]) == "1-2 = 1-2 | 3-8 ? 3-12 | 9-16 ? 13-16"
  expect aligned("bars 8", "bars 8", ["1-4 = 5-8"]) == "- ! 1-4 | 1-4 = 5-8 | 5-8 ! -"
}

test "a landmark where agreed music begins also counts in the stretch before" {
  expect aligned(`bars 8 "X" bars 4`, `bars 8 "X" bars 8`, ["9 = 13"])
    == "1-8 = 1-8 | - ! 9-12 | 9-12 = 13-16"
}

test "filled-up outer bars still aren't cuts beside agreed music" {
  (short, filled) = (`"Allegro" pickup 1/4 bars 11 bar 3/4`, `"Allegro" bars 9`)
  start = each("4 = 5", "0-4 = 1 beat 4 to 5", "0 beat 4+1/2 to 4 = 1 beat 4+1/2 to 5")
  end = each("9 = 6", "9-12 = 6 to 9 beat 3")
  expect aligned(short, filled, [start, end])
    == "- ~ 1 beats 1-3 | 0 beat 4 to 4 = 1 beat 4 to 5 | 5-8 ! - | 9 to 12 beat 3 = 6 to 9 beat 3"
      + " | - ~ 9 beat 4"
}

test "an agreed upbeat is paired, though a cut comes straight after it" {
  (full, short) = ("pickup 1/4 bars 8", "pickup 1/4 bars 4")
  expect aligned(full, short, ["5 = 1"]) == "0 beat 4 to 4 ? 0 beat 4 | 5-8 = 1-4"
  expect aligned(full, short, ["0 = 0", "5 = 1"]) == "0 beat 4 = 0 beat 4 | 1-4 ! - | 5-8 = 1-4"
}

test "agreed music outranks the reading of the outer bars" {
  expect aligned("pickup 1/4 bars 8", "bars 8", ["1 = 1"]) == "0 beat 4 ! - | 1-8 = 1-8"
  expect aligned("pickup 1/4 bars 2", "bars 7", ["0 = 5 beat 4"])
    == "- ! 1 to 5 beat 3 | 0 beat 4 to 2 = 5 beat 4 to 7"
  expect aligned("bar bar 3/4", "bars 2", ["2 = 2 beats 2-4"])
    == "1 = 1 | - ! 2 beat 1 | 2 beats 1-3 = 2 beats 2-4"
}

test "lacking music is a located cut, unless it's inside one that isn't located" {
  expect aligned("bars 20", "bars 16", ["9-12 = none"]) == "1-8 = 1-8 | 9-12 ! - | 13-20 = 9-16"
  expect aligned("bars 20", "bars 16", ["9-10 = none", "none = 3"]) == "1-20 ? 1-16"
  expect aligned("bars 20", "bars 16", ["9-10 = none", "8 = 8", "20 = none"])
    == "1-8 = 1-8 | 9-10 ! - | 11-19 ? 9-16 | 20 ! -"
}

test "lacking music may be part of a bar, or of each time through, or a whole part" {
  expect aligned("bars 2", "bar 7/4", ["1 beat 2 = none"])
    == "1 beat 1 = 1 beat 1 | 1 beat 2 ! - | 1 beat 3 to 2 = 1 beats 2-7"
  expect aligned("|: bars 2 :|", "bars 2", ["2 = none"])
    == "1 (1st time) = 1 | 2 (1st time) ! - | 1 (2nd time) = 2 | 2 (2nd time) ! -"
  expect aligned("bars 2", "bars 3", [each("1-2 = none", "none = 1-3")]) == "1-2 ! - | - ! 1-3"
}

test "where both parts have music of their own, the first part's comes first" {
  (trio, menuet) = (`bar "Trio" bars 2 "Coda" bar`, `bar "Menuet" bars 2 "Coda" bar`)
  expect aligned(trio, menuet, [each("2-3 = none", "none = 2-3")])
    == "1 = 1 | 2-3 ! - | - ! 2-3 | 4 = 4"
}

test "a landmark at the start of lacking music still counts, but not one inside it" {
  short = `bars 4 "X" bars 4`
  expect aligned(`bars 6 "X" bars 6`, short, ["7-8 = none"]) == "1-6 ? 1-4 | 7-8 ! - | 9-12 = 5-8"
  expect aligned(`bars 7 "X" bars 5`, short, ["7-8 = none"]) == "1-12 ? 1-8"
}

test "that landmark may be on either side of the lacking music's pickup" {
  trio = each(`"X" pickup 1/4`, `pickup 1/4 "X"`)
  full = "bars 5 bar 3/4 {trio} bar bar 3/4 pickup 1/4 bars 4"
  expect aligned(full, `bars 4 "X" bars 4`, ["6 beat 4 to 8 beat 3 = none"])
    == "1 to 6 beat 3 ? 1 to 4 beat 3 | 6 beat 4 to 8 beat 3 ! - | 8 beat 4 to 12 = 4 beat 4 to 8"
}

test "the meters and repeats of lacking music aren't there to be matched" {
  expect aligned("bars 2 time 3/4 bars 2 time 4/4 bars 4 time 3/4 bar", "bars 5 time 3/4 bar", [
    "3-4 = none",
  ]) == "1-8 ? 1-5 | 9 = 6"
  expect aligned("|: bar :| |: bars 2 :| bars 3", "bar |: bars 2 :| bar", ["1 (2nd time) = none"])
    == "1 (1st time) = 1 | 1 (2nd time) ! - | 2 (1st time) to 3 (2nd time)"
      + " = 2 (1st time) to 3 (2nd time) | 4-6 ? 4"
}

test "an opening bar may be filled up after an introduction that's lacking" {
  expect aligned("bars 3 bar 3/4 pickup 1/4 bars 2", "bars 3", ["1 to 4 beat 3 = none"])
    == "1 to 4 beat 3 ! - | - ~ 1 beats 1-3 | 4 beat 4 to 6 = 1 beat 4 to 3"
}

test "saying that a filled-up bar is lacking makes no cut in parts that have none" {
  expect aligned("pickup 1/4 bars 8", "bars 9", ["none = 1 beats 1-3"])
    == "- ~ 1 beats 1-3 | 0 beat 4 to 8 = 1 beat 4 to 9"
}

test "the limits that README.md gives are as it says" {
  expect aligned(
    `"Theme" bars 8 "Var. 1" bars 8 "Var. 2" |: bars 8 :| "Var. 3" |: bars 8 :|`,
    `"Theme" bars 8 "Var. 2" bars 8 "Var. 2" bars 8`,
  ) == "1-16 = 1-16 | 17 (1st time) to 32 (2nd time) ? 17-24"
  expect aligned(`"A" bars 8 "A" bars 8 |: bars 8 :| "Coda" bars 20`, `"A" |: bars 8 :| bars 16`)
    == "1-16 ! - | 17 (1st time) to 24 (2nd time) = 1 (1st time) to 8 (2nd time) | 25-44 ? 9-24"
  expect aligned(`"Trio I" bars 8`, `"Trio II" bars 8`) == "1-8 = 1-8"
  expect aligned(`"Trio" |: bars 8 :| bars 16`, "|: bars 8 :|")
    == "1 (1st time) to 8 (2nd time) = 1 (1st time) to 8 (2nd time) | 9-24 ! -"
  expect aligned(`bars 20 "Cadenza" bars 36`, `bars 40 "Cadenza" bars 14`, [
    "21-26 = none", "none = 41-44",
  ]) == "1-20 ? 1-40 | 21-26 ! - | - ! 41-44 | 27-56 ? 45-54"
}
