import server/scenarios { CommandResult }
import ./align { aligned }
import ./main { run_on, with_tool }

test "a rest doesn't locate a cut, since the other instrument may be playing" {
  expect aligned("bars 4 rest 4 bars 4", "bars 8") == "1-12 ? 1-8"
}

test "a cut is located by a meter that only one part has" {
  expect aligned("bars 8 time 3/4 bars 4 time 4/4 bars 8", "bars 16")
    == "1-8 = 1-8 | 9-12 ! - | 13-20 = 9-16"
  expect aligned("bars 4", "bars 2 bar 5/4 bar") == "1-3 = 1 to 3 beat 4 | - ! 3 beat 5 | 4 = 4"
}

test "bars in a meter that only one part has are the cut" with scenarios {
  parts = ("time 4/4 bars 8 time 3/4 bars 2 time 4/4 bars 8", "time 4/4 bars 16")
  expected = """
    violin  cello  Beats  Remarks
    1-8     1-8       32
    9-10    -          6  CUT: not in cello
    11-18   9-16      32

    Cut: cello lacks 6 beats (2 bars) at violin 9-10.
      cello goes on at 9.

    """
  with_tool(() => {
    expect run_on("compare violin cello", parts) == CommandResult { stdout: expected }
  })
}

test "a meter that only one part has locates nothing, if more than that is missing" {
  expect aligned("bars 8 time 3/4 bars 4 time 4/4 bars 8", "bars 14") == "1-20 ? 1-14"
  expect aligned("time 3/4 bars 2 [1 bar :| [2 bar ] time 2/4 bar", "time 3/4 bars 4")
    == "1 (1st time) to 5 ? 1-4"
}

test "barring locates several cuts in one stretch" {
  expect aligned("bar time 3/4 bar time 4/4 bar time 2/4 bar", "bars 2")
    == "1 = 1 | 2 ! - | 3 = 2 | 4 ! -"
}

test "a divided bar isn't mistaken for the cut" {
  expect aligned("bars 4 bar 3/4 bar 1/4 bars 4", "bars 8") == "1-10 ? 1-8"
}

test "a cut is located by a named section of just its length" {
  expect aligned(`bars 8 "Episode" bars 4 "Coda" bars 8`, `bars 8 "Coda" bars 8`)
    == "1-8 = 1-8 | 9-12 ! - | 13-20 = 9-16"
  expect aligned(`bars 8`, `bars 8 "Coda" bars 3`) == "1-8 = 1-8 | - ! 9-11"
}

test "a named section of another length, or one of two, locates nothing" {
  expect aligned(`bars 8 "Episode" bars 5`, `bars 9`) == "1-13 ? 1-9"
  expect aligned(`bars 8 "Solo" bars 4 "Episode" bars 4`, `bars 12`) == "1-16 ? 1-12"
}

test "a variation that both parts name isn't the cut, though its name can't be matched"
    with scenarios {
  first = `time 3/4 "Theme" bars 8 "Var. 1" bars 8 "Var. 2" bars 16 "Var. 3" |: bars 8 :|`
  second = `time 3/4 "Theme" bars 8 |: "Var. 2" bars 8 :|`
  expected = """
    violin         cello                              Note
    35 (1st time)  FLAGGED: can't be placed in cello  spiccato
    35 (2nd time)  FLAGGED: can't be placed in cello  spiccato

    1 note, 1 flagged.

    """
  with_tool(() => {
    expect run_on("notes violin cello -", (first, second), "35: spiccato\n")
      == CommandResult { exit_code: 1, stdout: expected }
  })
}

test "a repeat that isn't taken is missing its first ending and its second time through" {
  expect aligned(`|: bars 3 "X" bars 4 [1 bar :| [2 bar ] "Y" bar`, `bars 3 "X" bars 5 "Y" bar`)
    == "1-7 (1st time) = 1-7 | 8 (1st time) to 7 (2nd time) ! - | 9 (2nd time) to 10 = 8-9"
  expect aligned("|: bars 2 :| x3 bar", "|: bars 2 :| bar")
    == "1 (1st time) to 2 (2nd time) = 1 (1st time) to 2 (2nd time) | 1-2 (3rd time) ! - | 3 = 3"
}

test "a cut as long as a repeat isn't taken for it, if it could be elsewhere" {
  expect aligned("|: bars 4 :| bars 8", "bars 12") == "1 (1st time) to 12 ? 1-12"
}

test "a cut that's as long as a repeat comes with advice on how to locate it" with scenarios {
  parts = ("time 4/4 bars 4 |: bars 8 :| bars 4", "time 4/4 bars 16")
  expected = """
    violin   cello     Beats  Remarks
    1 to 16  1-16   96 vs 64  CUT somewhere in here

    Cut: cello lacks 32 beats (8 bars) somewhere in violin 1 to 16.
      That's as long as the repeat of 5-12 (1st time).
      If cello doesn't take it, give both parts a landmark just before it and just after.

    """
  with_tool(() => {
    expect run_on("compare violin cello", parts) == CommandResult { stdout: expected }
  })
}
