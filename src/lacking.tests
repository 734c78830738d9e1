// How the parts are aligned around music that the players say one of them lacks.
import server/scenarios { CommandResult }
import ./align { aligned }
import ./main { run_on, with_tool }

test "lacking music is a located cut, unless it's inside one that isn't located" {
  expect aligned("bars 20", "bars 16", ["9-12 = none"]) == "1-8 = 1-8 | 9-12 ! - | 13-20 = 9-16"
  expect aligned("bars 20", "bars 16", ["9-10 = none", "none = 3"]) == "1-20 ? 1-16"
  expect aligned("bars 20", "bars 16", ["9-10 = none", "8 = 8", "20 = none"])
    == "1-8 = 1-8 | 9-10 ! - | 11-19 ? 9-16 | 20 ! -"
}

test "a repeat that's said to be lacking is a located cut" with scenarios {
  parts = (
    "time 2/4 |: pickup 1/8 bars 7 bar 3/8 :| |: pickup 1/8 bars 7 bar 3/8 :|",
    "time 2/4 pickup 1/8 bars 7 bar 3/8 |: pickup 1/8 bars 7 bar 3/8 :|",
  )
  agreed = """
    "violin" = "cello"
    0 to 8 before beat 2+1/2 (2nd time) = none
    """
  expected = """
    violin                                          cello                                      Beats  Remarks
    0 beat 2+1/2 (1st time)                         0 beat 2+1/2                                 1/2
    1-7 (1st time)                                  1-7                                           14
    8 beat 1 to before beat 2+1/2 (1st time)        8 beat 1 to before beat 2+1/2              1+1/2
    0 beat 2+1/2 to 8 before beat 2+1/2 (2nd time)  -                                             16  CUT: not in cello
    8 beat 2+1/2 (1st time)                         8 beat 2+1/2 (1st time)                      1/2
    9-15 (1st time)                                 9-15 (1st time)                               14
    16 beat 1 to before beat 2+1/2 (1st time)       16 beat 1 to before beat 2+1/2 (1st time)  1+1/2
    8 beat 2+1/2 (2nd time)                         8 beat 2+1/2 (2nd time)                      1/2
    9-15 (2nd time)                                 9-15 (2nd time)                               14
    16 beat 1 to before beat 2+1/2 (2nd time)       16 beat 1 to before beat 2+1/2 (2nd time)  1+1/2

    Cut: cello lacks 16 beats (8 bars) at violin 0 beat 2+1/2 to 8 before beat 2+1/2 (2nd time).
      cello goes on at 8 beat 2+1/2 (1st time).

    """
  with_tool(() => {
    expect run_on("compare violin cello --agreed agreed", parts, agreed: agreed)
      == CommandResult { stdout: expected }
  })
}

test "an unlocated cut takes in lacking music" with scenarios {
  parts = ("time 4/4 |: bars 8 :| bars 20", "time 4/4 bars 32")
  agreed = """
    "violin" = "cello"
    1-8 = 1-16
    13-14 = none
    """
  expected = """
    violin          cello     Beats  Remarks
    1-8 (1st time)  1-8          32
    1-8 (2nd time)  9-16         32  repeat written out in cello
    9-28            17-32  80 vs 64  CUT somewhere in here

    Cut: cello lacks 16 beats (4 bars) somewhere in violin 9-28.
      To narrow it down, give both parts a landmark in there.

    """
  with_tool(() => {
    expect run_on("compare violin cello --agreed agreed", parts, agreed: agreed)
      == CommandResult { stdout: expected }
  })
}

test "lacking music may be part of a bar, or of each time through, or a whole part" {
  expect aligned("bars 2", "bar 7/4", ["1 beat 2 = none"])
    == "1 beat 1 = 1 beat 1 | 1 beat 2 ! - | 1 beat 3 to 2 = 1 beats 2-7"
  expect aligned("|: bars 2 :|", "bars 2", ["2 = none"])
    == "1 (1st time) = 1 | 2 (1st time) ! - | 1 (2nd time) = 2 | 2 (2nd time) ! -"
  expect aligned("bars 2", "bars 3", [each("1-2 = none", "none = 1-3")]) == "1-2 ! - | - ! 1-3"
}

test "where both parts have music of their own, the first part's comes first" {
  (trio, menuet) = (`bar "Trio" bars 2 "Coda" bar`, `bar "Menuet" bars 2 "Coda" bar`)
  expect aligned(trio, menuet, [each("2-3 = none", "none = 2-3")])
    == "1 = 1 | 2-3 ! - | - ! 2-3 | 4 = 4"
}

test "each part may lack the other's section" with scenarios {
  parts = (
    `time 3/4 bars 8 "Trio I" bars 8 "Coda" bars 4`,
    `time 3/4 bars 8 "Trio II" bars 8 "Coda" bars 4`,
  )
  agreed = """
    "violin" = "cello"
    none = 9-16
    9-16 = none
    """
  expected = """
    violin  cello  Beats  Remarks
    1-8     1-8       24
    9-16    -         24  Trio I; CUT: not in cello
    -       9-16      24  Trio II; CUT: not in violin
    17-20   17-20     12  Coda

    Cut: cello lacks 24 beats (8 bars) at violin 9-16.
      cello goes on at 9.
    Cut: violin lacks 24 beats (8 bars) at cello 9-16.
      violin goes on at 17.

    """
  with_tool(() => {
    expect run_on("compare violin cello --agreed agreed", parts, agreed: agreed)
      == CommandResult { stdout: expected }
  })
}

test "a landmark at the start of lacking music still counts, but not one inside it" {
  short = `bars 4 "X" bars 4`
  expect aligned(`bars 6 "X" bars 6`, short, ["7-8 = none"]) == "1-6 ? 1-4 | 7-8 ! - | 9-12 = 5-8"
  expect aligned(`bars 7 "X" bars 5`, short, ["7-8 = none"]) == "1-12 ? 1-8"
}

test "a landmark at the start of lacking music may be on either side of its pickup" {
  trio = each(`"X" pickup 1/4`, `pickup 1/4 "X"`)
  full = "bars 5 bar 3/4 {trio} bar bar 3/4 pickup 1/4 bars 4"
  expect aligned(full, `bars 4 "X" bars 4`, ["6 beat 4 to 8 beat 3 = none"])
    == "1 to 6 beat 3 ? 1 to 4 beat 3 | 6 beat 4 to 8 beat 3 ! - | 8 beat 4 to 12 = 4 beat 4 to 8"
}

test "the meters and repeats of lacking music aren't there to be matched" {
  expect aligned("bars 2 time 3/4 bars 2 time 4/4 bars 4 time 3/4 bar", "bars 5 time 3/4 bar", [
    "3-4 = none",
  ]) == "1-8 ? 1-5 | 9 = 6"
  expect aligned("|: bar :| |: bars 2 :| bars 3", "bar |: bars 2 :| bar", ["1 (2nd time) = none"])
    == "1 (1st time) = 1 | 1 (2nd time) ! - | 2 (1st time) to 3 (2nd time)"
      + " = 2 (1st time) to 3 (2nd time) | 4-6 ? 4"
}

test "an opening bar may be filled up after an introduction that's lacking" {
  expect aligned("bars 3 bar 3/4 pickup 1/4 bars 2", "bars 3", ["1 to 4 beat 3 = none"])
    == "1 to 4 beat 3 ! - | - ~ 1 beats 1-3 | 4 beat 4 to 6 = 1 beat 4 to 3"
}

test "saying that a filled-up bar is lacking makes no cut in parts that have none" {
  expect aligned("pickup 1/4 bars 8", "bars 9", ["none = 1 beats 1-3"])
    == "- ~ 1 beats 1-3 | 0 beat 4 to 8 = 1 beat 4 to 9"
}
