import server/scenarios { CommandResult }
import ./align { align, aligned }
import ./concordance { Kind }
import ./helpers { quarter, quarters, timeline_of }
import ./main { run_on, with_tool }

test "a landmark that's retyped in a written-out repeat moves no note" with scenarios {
  first = `time 3/4 "A" |: bars 4 :| "A" bars 4 "A" bars 4`
  second = `time 3/4 "A" bars 4 "A" bars 4 "A" |: bars 4 :|`
  expected = """
    violin        cello          Note
    2 (1st time)  2              lighter
    2 (2nd time)  6              lighter
    6             10 (1st time)  dolce

    2 notes, 0 flagged.

    """
  with_tool(() => {
    expect run_on("notes violin cello -", (first, second), "2: lighter\n6: dolce\n")
      == CommandResult { stdout: expected }
  })
}

test "a repeat that's played three times is written out with no cut" with scenarios {
  first = `time 3/4 "rit." |: "a tempo" bars 4 "rit." bars 4 :| x3 "rit." bars 4 "rit." bars 4`
  second = `time 3/4 "rit." "a tempo" bars 4 "rit." bars 4 "rit." "a tempo" bars 4 "rit." bars 4 "rit." "a tempo" bars 4 "rit." bars 4 "rit." |: bars 4 :|`
  list = "3: lighter\n7: wait\n"
  expected = """
    violin        cello  Note
    3 (1st time)  3      lighter
    3 (2nd time)  11     lighter
    3 (3rd time)  19     lighter
    7 (1st time)  7      wait
    7 (2nd time)  15     wait
    7 (3rd time)  23     wait

    2 notes, 0 flagged.

    """
  with_tool(() => {
    expect run_on("notes violin cello -", (first, second), list)
      == CommandResult { stdout: expected }
  })
}

test "a repeat whose name comes back in each of the next sections is written out with no cut"
    with scenarios {
  first = `time 3/4 "Tutti" |: "f" bars 8 :| x3 "Tutti" bars 8 "Tutti" bars 8 "Tutti" bars 8`
  second =
    `time 3/4 "Tutti" "f" bars 8 "Tutti" "f" bars 8 "Tutti" "f" bars 8 "Tutti" |: bars 8 :| x3`
  list = "3: full bow\n19: shorter\n"
  expected = """
    violin        cello          Note
    3 (1st time)  3              full bow
    3 (2nd time)  11             full bow
    3 (3rd time)  19             full bow
    19            27 (2nd time)  shorter

    2 notes, 0 flagged.

    """
  with_tool(() => {
    expect run_on("notes violin cello -", (first, second), list)
      == CommandResult { stdout: expected }
  })
}

test "repeats with one name have no cut, whichever of them each part writes out and retypes" {
  texts = List.filled_by(6, _ => each(`"A" |: bar :|`, `"A" bars 2`, `"A" bar "A" bar`))

  // If both write one out and only one retypes its name, they differ in their landmarks.
  for at in 0..3 {
    if texts[at] != texts[at + 3] and not "{texts[at]}{texts[at + 3]}".contains("|:") { return }
  }

  (ours, theirs) = (texts[..3].join(" "), texts[3..].join(" "))
  concordance = align(timeline_of("time 4/4 {ours}"), timeline_of("time 4/4 {theirs}"))
  expect concordance.passages.map(passage => passage.kind) == [:paired]
}

test "retyped landmarks move nothing, whatever is cut before and after them" {
  (signed, written) = (`"A" |: bars 4 :|`, `"A" bars 4 "A" bars 4`)
  (before, after) = (each(1..=3), each(1..=7))
  ours = timeline_of("time 4/4 bars {before} {signed} {written} \"Coda\" bars {after}")
  theirs = timeline_of("time 4/4 bars 2 {written} {signed} \"Coda\" bars 2")
  expect align(ours, theirs).passages.any(passage => {
    passage.kind is :paired
      and passage.second.contains(quarters(8, 72))
      and passage.first.start - passage.second.start == 4 * quarter * (before - 2)
  })
}

test "a landmark that might be retyped never adds a cut, or hides a repeat that isn't taken" {
  expect aligned(`bars 4 "A" |: bars 4 :|`, `"A" bars 4 "A" bars 8`) == "1 to 8 (2nd time) = 1-12"
  expect aligned(`"A" |: bars 4 :| "A" bars 4`, `"A" bars 4 "A" bars 4`)
    == "1-4 (1st time) = 1-4 | 1-4 (2nd time) ! - | 5-8 = 5-8"
}

test "a landmark after the other part's own repeat isn't taken for a retyped one" {
  (our_end, their_end) = each(("da-capo", "da-capo"), (`"A" bars 4`, `"A" bars 3`))
  (ours, theirs) = (`"A" |: bars 4 :| x4 ` + our_end, `"A" |: bars 3 :| x4 ` + their_end)
  concordance = align(timeline_of("time 4/4 {ours}"), timeline_of("time 4/4 {theirs}"))
  expect concordance.passages.map(passage => passage.kind) == List.filled(5, Kind.unsure)
}

// No publisher would print these. The repeat is shorter than the other part's pickup, so a pass of
// its landmark and an echo both count as at the end of one stretch.
test "an echo may take the match of a pass that counts as at the same moment" {
  expect aligned(
    `time 1/4 "A" |: bar :| time 4/4 "A" |: bar 1/4 :| pickup 1/4 |: bar 1/4 :| x3 "A" pickup 3/4`,
    `bar 1/4 pickup 3/4 "A" pickup 1/4 "A" pickup 1/4 bar 1/4 :|`,
  )
    == "- ! 1a beat 4 (1st time) to 1c (1st time) | 1 (1st time) = 1d beat 4 (1st time)"
      + " | 1 (2nd time) ? 2 (1st time) to 1c (2nd time) | 2 beat 1 (1st time) = 1d beat 4 (2nd time)"
      + " | 2 (2nd time) to 3 ? 2 beat 1 (2nd time)"
}
