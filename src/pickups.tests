import server/scenarios { CommandResult }
import ./align { aligned }
import ./main { run_on, with_tool }

test "a name on the other side of a pickup moves no note" with scenarios {
  minuet = "time 3/4 |: pickup 1/4 bars 7 bar 2/4 :|"
  first = "{minuet} {each(`|: "Trio"`, `"Trio" |:`)} pickup 1/4 bars 7 bar 2/4 :|"
  divided = minuet + ` |: pickup 1/4 "Trio" bars 7 bar 2/4 :|`
  undivided = `time 3/4 pickup 1/4 bars 16 "Trio" bars 15 bar 2/4`
  list = "8 beat 3: breathe\n10: dolce\n"
  to_divided = """
    violin               cello                Note
    8 beat 3 (1st time)  8 beat 3 (1st time)  breathe
    8 beat 3 (2nd time)  8 beat 3 (2nd time)  breathe
    10 (1st time)        10 (1st time)        dolce
    10 (2nd time)        10 (2nd time)        dolce

    2 notes, 0 flagged.

    """
  to_undivided = """
    violin               cello      Note
    8 beat 3 (1st time)  16 beat 3  breathe
    8 beat 3 (2nd time)  24 beat 3  breathe
    10 (1st time)        18         dolce
    10 (2nd time)        26         dolce

    2 notes, 0 flagged.

    """
  with_tool(() => {
    for (second, stdout) in [(divided[..], to_divided), (undivided, to_undivided)] {
      expect run_on("notes violin cello -", (first, second), list) == CommandResult { stdout }
    }
  })
}

test "a named section takes its pickup with it, though only one part divides that bar" {
  trio = each(`"Trio" pickup 1/4`, `pickup 1/4 "Trio"`)
  expect aligned("bars 7 bar 3/4 {trio} bars 8", `bars 6 "Trio" bars 8`)
    == "1 to 8 beat 3 ? 1 to 6 beat 3 | 8 beat 4 to 16 = 6 beat 4 to 14"
  expect aligned("bars 7 bar 3/4 {trio} bars 8", `bars 8 "Trio" bars 6`)
    == "1 to 8 beat 3 = 1 to 8 beat 3 | 8 beat 4 to 16 ? 8 beat 4 to 14"
}

test "a named pickup that one part really lacks is still a cut" {
  trio = each(`"Trio" pickup 1/4`, `pickup 1/4 "Trio"`)
  expect aligned("bar bar 3/4 {trio} bars 2", `bar bar 3/4 "Trio" bars 2`)
    == "1 to 2 beat 3 = 1 to 2 beat 3 | 2 beat 4 ! - | 3-4 = 3-4"
  expect aligned("bars 2 {trio} bars 2", `bars 2 "Trio" bars 2`)
    == "1-2a = 1-2 | 2b beat 4 ! - | 3-4 = 3-4"
}

test "a named pickup may be a short bar, or the start of a bar, in the other part" {
  trio = each(`"Trio" pickup 2/4`, `pickup 2/4 "Trio"`)
  expect aligned("bar {trio} bars 2", "bar {each(`"Trio" bar 2/4`, `bar 2/4 "Trio"`)} bars 2")
    == "1a to 3 = 1-4"
  expect aligned("bar bar 2/4 {trio} bar", `time 2/4 bars 3 "Trio" bars 3`) == "1-3 = 1-6"
}

test "a pickup that's longer in one part doesn't put the next one out of step" {
  expect aligned(
    `bar bar 2/4 "A" pickup 2/4 bar bar 3/4 "B" pickup 1/4 bar`,
    `bar bar 2/4 "A" pickup 1/4 bars 2 "B" bar`,
  ) == "1 to 2 beat 2 = 1 to 2 beat 2 | 2 beat 3 ! - | 2 beat 4 to 5 = 2 beat 4 to 5"
}

test "a missing Trio that's named after its pickup is flagged, pickup and all" with scenarios {
  first = `time 3/4 pickup 1/4 bars 15 bar 2/4 |: pickup 1/4 "Trio" bars 7 bar 2/4 :|`
  second = "time 3/4 |: pickup 1/4 bars 7 bar 2/4 :|"
  list = "3: lighter\n16 beat 3 (1st time): breathe\n18: dolce\n"
  expected = """
    violin                cello                  Note
    3                     3 (1st time)           lighter
    16 beat 3 (1st time)  FLAGGED: not in cello  breathe
    18 (1st time)         FLAGGED: not in cello  dolce
    18 (2nd time)         FLAGGED: not in cello  dolce

    3 notes, 2 flagged.

    """
  with_tool(() => {
    expect run_on("notes violin cello -", (first, second), list)
      == CommandResult { exit_code: 1, stdout: expected }
  })
}

test "a missing section's pickup is missing too, though the other part fills up that bar" {
  trio = each(`"Trio" pickup 1/4`, `pickup 1/4 "Trio"`)
  expect aligned("bars 7 bar 3/4 {trio} bars 8 \"Coda\" bar", `bars 8 "Coda" bar`)
    == "1 to 8 beat 3 = 1 to 8 beat 3 | 8 beat 4 to 16 ! - | - ! 8 beat 4 | 17 = 9"
}

test "a missing section may take in a pickup that only its part gives the next one" {
  coda = each(`"Coda" pickup 1/4`, `pickup 1/4 "Coda"`)
  expect aligned("bars 8 \"Trio\" bars 7 bar 3/4 {coda} bar", `bars 8 "Coda" bar`)
    == "1-8 = 1-8 | 9-16 ! - | 17 = 9"
}

test "a missing section is located if only the next one's pickup is typed" {
  coda = "bar 3/4 {each(`"Coda" pickup 1/4`, `pickup 1/4 "Coda"`)} bar"
  expect aligned("bars 8 \"Trio\" bars 7 {coda}", "bars 7 {coda}")
    == "1 to 8 beat 3 = 1 to 8 beat 3 | 8 beat 4 to 16 beat 3 ! - | 16 beat 4 to 17 = 8 beat 4 to 9"
}

test "a missing section ends at the next one's pickup, though that name could be either pass" {
  expect aligned(
    `bar bar 3/4 "Trio" pickup 1/4 bars 2 "Coda" bars 3 bar 3/4`,
    `bar bar 3/4 |: pickup 1/4 "Coda" bar bar 3/4 :|`,
  ).contains("| 2 beat 4 to 4 beat 3 ! - | 4 beat 4 to 8 beat 3 = 2 beat 4 (1st time)")
}
