// How the parts are aligned around music that the players have agreed is the same.
import server/scenarios { CommandResult }
import ./align { aligned }
import ./main { run_on, with_tool }

test "agreed music confines a cut, and locates it from either side" {
  expect aligned("bars 20", "bars 16", ["8 = 8"]) == "1-8 = 1-8 | 9-20 ? 9-16"
  expect aligned("bars 20", "bars 16", ["13 = 9", "8 = 8"]) == "1-8 = 1-8 | 9-12 ! - | 13-20 = 9-16"
}

test "agreeing on the bars either side of a cut locates it" with scenarios {
  parts = (
    `name "Violin" "Allegro" time 4/4 bars 100`,
    `name "Cello" "Allegro" time 4/4 bars 58 rest 6 bars 32`,
  )
  agreed = """
    # From Tuesday.
    "Violin" = "Cello"

    65 = 61  # after the cut
    60 = 60
    57-60 = 57-60
    """
  expected = """
    Violin  Cello  Beats  Remarks
    1-58    1-58     232  Allegro
    59-60   59-60      8  Cello: bars 1-2 of the 6-bar rest
    61-64   -         16  CUT: not in Cello
    65-68   61-64     16  Cello: bars 3-6 of the 6-bar rest
    69-100  65-96    128

    Cut: Cello lacks 16 beats (4 bars) at Violin 61-64.
      Cello goes on at 61.

    """
  with_tool(() => {
    expect run_on("compare violin cello --agreed agreed", parts, agreed: agreed)
      == CommandResult { stdout: expected }
  })
}

test "one agreed file serves the whole quartet" with scenarios {
  parts = (
    `name "Violin" "Allegro" time 4/4 bars 100`,
    `name "Cello" "Allegro" time 4/4 bars 58 rest 6 bars 32`,
  )
  agreed = """
    "Violin" = "Viola" = "Cello"
    40 = 41 = 40
    80 = ? = 76
    50 = 51 = ?
    none = 101-104 = none
    """
  list = "12: softer\n40 beat 3: together\n41: less bow\n74-77: broaden\n"
  expected = """
    Cello      Violin                              Note
    12         12                                  softer
    40 beat 3  40 beat 3                           together
    41         FLAGGED: can't be placed in Violin  less bow
    74-75      FLAGGED: can't be placed in Violin  broaden
    76-77      80-81                               broaden

    4 notes, 2 flagged.

    """
  with_tool(() => {
    expect run_on("notes cello violin - --agreed agreed", parts, list, agreed)
      == CommandResult { exit_code: 1, stdout: expected }
  })
}

test "a place in a repeat is paired on each time through" {
  expect aligned("|: bars 4 :|", "|: bars 3 :|", ["1-2 = 1-2", "4 = 3"])
    == "1-2 (1st time) = 1-2 (1st time) | 3 (1st time) ! - | 4 (1st time) to 2 (2nd time)"
      + " = 3 (1st time) to 2 (2nd time) | 3 (2nd time) ! - | 4 (2nd time) = 3 (2nd time)"
}

test "agreed music outranks landmarks, which aren't matched across it" {
  (early, late) = (`bars 8 "X" bars 8`, `bars 12 "X" bars 4`)
  expect aligned(early, late, [each("10 = 10", "1-16 = 1-16")]) == "1-16 = 1-16"
  expect aligned(early, late, ["2 = 2"]) == "1-2 = 1-2 | 3-8 ? 3-12 | 9-16 ? 13-16"
  expect aligned("bars 8", "bars 8", ["1-4 = 5-8"]) == "- ! 1-4 | 1-4 = 5-8 | 5-8 ! -"
}

test "agreed music outranks a landmark that's out of step" with scenarios {
  parts = (`time 4/4 bars 8 "dolce" bars 8`, `time 4/4 bars 12 "dolce" bars 4`)
  agreed = """
    "violin" = "cello"
    10 beats 1-2 = 10 beats 1-2
    """
  expected = """
    violin  cello  Beats  Remarks
    1-8     1-8       32
    9-12    9-12      16  dolce
    13-16   13-16     16  dolce

    No cuts found.

    """
  with_tool(() => {
    expect run_on("compare violin cello --agreed agreed", parts, agreed: agreed)
      == CommandResult { stdout: expected }
  })
}

test "a landmark where agreed music begins also counts in the stretch before" {
  expect aligned(`bars 8 "X" bars 4`, `bars 8 "X" bars 8`, ["9 = 13"])
    == "1-8 = 1-8 | - ! 9-12 | 9-12 = 13-16"
}

test "filled-up outer bars still aren't cuts beside agreed music" {
  (short, filled) = (`"Allegro" pickup 1/4 bars 11 bar 3/4`, `"Allegro" bars 9`)
  start = each("4 = 5", "0-4 = 1 beat 4 to 5", "0 beat 4+1/2 to 4 = 1 beat 4+1/2 to 5")
  end = each("9 = 6", "9-12 = 6 to 9 beat 3")
  expect aligned(short, filled, [start, end])
    == "- ~ 1 beats 1-3 | 0 beat 4 to 4 = 1 beat 4 to 5 | 5-8 ! - | 9 to 12 beat 3 = 6 to 9 beat 3"
      + " | - ~ 9 beat 4"
}

test "an agreed upbeat is paired, though a cut comes straight after it" {
  (full, short) = ("pickup 1/4 bars 8", "pickup 1/4 bars 4")
  expect aligned(full, short, ["5 = 1"]) == "0 beat 4 to 4 ? 0 beat 4 | 5-8 = 1-4"
  expect aligned(full, short, ["0 = 0", "5 = 1"]) == "0 beat 4 = 0 beat 4 | 1-4 ! - | 5-8 = 1-4"
}

test "agreed music outranks the reading of the outer bars" {
  expect aligned("pickup 1/4 bars 8", "bars 8", ["1 = 1"]) == "0 beat 4 ! - | 1-8 = 1-8"
  expect aligned("pickup 1/4 bars 2", "bars 7", ["0 = 5 beat 4"])
    == "- ! 1 to 5 beat 3 | 0 beat 4 to 2 = 5 beat 4 to 7"
  expect aligned("bar bar 3/4", "bars 2", ["2 = 2 beats 2-4"])
    == "1 = 1 | - ! 2 beat 1 | 2 beats 1-3 = 2 beats 2-4"
}
