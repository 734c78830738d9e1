import server/scenarios { CommandResult }
import ./align { align, aligned }
import ./concordance { Passage }
import ./helpers { quarter, timeline_of }
import ./main { run_on, with_tool }

test "an opening bar that's filled up with rests isn't a cut" {
  upbeat = each(`"Allegro" pickup 1/4`, `pickup 1/4 "Allegro"`)
  expect aligned("{upbeat} bars 8", `"Allegro" bars 9`)
    == "- ~ 1 beats 1-3 | 0 beat 4 to 8 = 1 beat 4 to 9"
}

test "filled-up opening and closing bars aren't taken for one extra bar" {
  expect aligned("bars 9", "pickup 1/4 bars 7 bar 3/4")
    == "1 beats 1-3 ~ - | 1 beat 4 to 9 beat 3 = 0 beat 4 to 8 beat 3 | 9 beat 4 ~ -"
}

test "the table says which part fills up its opening and closing bars" with scenarios {
  parts = ("time 3/4 pickup 1/4 bars 7 bar 2/4", "time 3/4 bars 9")
  expected = """
    violin       cello        Beats  Remarks
    -            1 beats 1-2      2  only cello fills up this bar
    0 beat 3     1 beat 3         1
    1-7          2-8             21
    8 beats 1-2  9 beats 1-2      2
    -            9 beat 3         1  only cello fills up this bar

    No cuts found.

    """
  with_tool(() => {
    expect run_on("compare violin cello", parts) == CommandResult { stdout: expected }
  })
}

test "a short closing bar in a new meter isn't the rest of the whole bar before it" {
  expect aligned("time 2/4 bars 4 time 4/4 bar 2/4", "time 2/4 bars 4 time 4/4 bar")
    == "1 to 5 beat 2 = 1 to 5 beat 2 | - ~ 5 beats 3-4"
}

test "a filled-up bar doesn't make up for a cut of the same length" {
  expect aligned("pickup 1/4 bar time 3/4 bar", "bars 2")
    == "- ~ 1 beats 1-3 | 0 beat 4 to 1 = 1 beat 4 to 2 | 2 ! -"
}

test "a part may leave out the upbeat, if a landmark says so" {
  expect aligned(`pickup 1/4 "X" bars 8`, `"X" bars 8`) == "0 beat 4 ! - | 1-8 = 1-8"
  expect aligned(`"X" bars 8`, `pickup 1/4 "X" bars 7 bar 3/4`)
    == "- ! 0 beat 4 | 1 to 8 beat 3 = 1 to 8 beat 3 | 8 beat 4 ~ -"
}

test "with no landmark, an upbeat that one part leaves out might be a filled-up bar and a cut" {
  expect aligned("pickup 1/4 bars 8", "bars 8") == "0 beat 4 to 8 ? 1-8"
  expect aligned(`pickup 1/4 bar "X" bar`, `bar "X" bar`) == "0 beat 4 to 1 ? 1 | 2 = 2"
  expect aligned("bars 8", "pickup 1/4 bars 7 bar 3/4") == "1-8 ? 0 beat 4 to 8 beat 3"
}

test "a tempo may be typed on either side of the pickup" {
  expect aligned(`"Allegro" pickup 1/4 bars 8`, `pickup 1/4 "Allegro" bars 8`)
    == "0 beat 4 to 8 = 0 beat 4 to 8"
}

test "a da capo may pass a tempo on either side of the opening pickup" with scenarios {
  rest = "bars 8 fine bars 7 bar 2/4 da-capo"
  (first, second) =
    (`time 3/4 "Allegro" pickup 1/4 ` + rest, `time 3/4 pickup 1/4 "Allegro" ` + rest)
  expected = """
    violin               cello                Beats  Remarks
    0 beat 3 (1st time)  0 beat 3 (1st time)      1  Allegro
    1-8 (1st time)       1-8 (1st time)          24  Allegro
    9-15                 9-15                    21
    16 beats 1-2         16 beats 1-2             2
    0 beat 3 (2nd time)  0 beat 3 (2nd time)      1  Allegro
    1-8 (2nd time)       1-8 (2nd time)          24  Allegro

    No cuts found.

    """
  with_tool(() => {
    expect run_on("compare violin cello", (first, second)) == CommandResult { stdout: expected }
  })
}

test "an introduction that's cut takes its pickup with it" {
  expect aligned(`pickup 1/4 bars 4 "Allegro" bars 8`, `"Allegro" bars 8`)
    == "0 beat 4 to 4 ! - | 5-12 = 1-8"
}

test "the upbeat to an introduction that's cut isn't taken for the Allegro's" {
  expect aligned(`pickup 1/4 bars 4 "Allegro" bars 8`, `pickup 1/4 "Allegro" bars 8`)
    == "0 beat 4 to 4 ? 0 beat 4 | 5-12 = 1-8"
}

test "an upbeat isn't paired if the cut may begin with it" {
  expect aligned(`pickup 1/4 bars 8 "X" bar`, `bars 5 "X" bar`) == "0 beat 4 to 8 ? 1-5 | 9 = 6"
}

test "a landmark at the first downbeat shows that a cut begins after the upbeat" {
  expect aligned(`pickup 1/4 "A" bars 4 "B" bars 8`, `pickup 1/4 "A" "B" bars 8`)
    == "0 beat 4 = 0 beat 4 | 1-4 ! - | 5-12 = 1-8"
}

test "a part may open with a named pickup that follows an introduction in the other" {
  allegro = each(`"Allegro" pickup 1/4`, `pickup 1/4 "Allegro"`)
  expect aligned("bars 3 bar 3/4 {allegro} bars 8", `"Allegro" pickup 1/4 bars 8`)
    == "1 to 4 beat 3 ! - | 4 beat 4 to 12 = 0 beat 4 to 8"
}

// Each of these opens with an upbeat and ends on a third beat.
table Movement    | text: Str {
  named_at_upbeat | `"Allegro" pickup 1/4 bars 5 bar 3/4`
  named_after_it  | `pickup 1/4 "Allegro" bars 5 bar 3/4`
  repeated        | `|: pickup 1/4 bars 5 bar 3/4 :|`
  repeated_after  | `pickup 1/4 |: bars 5 :| bar 3/4`
  changes_meter   | `pickup 1/4 time 3/4 bars 5 time 4/4 bar 3/4`
}

test "if one part has only the middle of the other, just that music is paired, or said to be cut" {
  movement = each(Movement.all)
  (upbeat, beats) = each(("", 0), ("pickup 1/4", 1), ("pickup 2/4", 2))
  introduction = "{each("", `"Adagio"`)} {upbeat} bars 2 bar 3/4"
  coda = each("", `"Coda" pickup 1/4 bars 3`, `"Coda" pickup 1/4 bars 3 bar 2/4`)
  full = timeline_of("time 4/4 {introduction} {movement.text} {coda}")
  middle = timeline_of("time 4/4 {movement.text}")
  start = (beats + 11) * quarter
  for Passage { kind, first, second } in align(full, middle).passages {
    if kind is :paired { expect first.start == start + second.start }
    if kind is :missing {
      expect second.size() == 0 and (first.end <= start or first.start >= start + middle.span().end)
    }
  }
}
