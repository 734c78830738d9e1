import server/scenarios { CommandResult }
import ./conversion
import ./helpers { cells_of, quarters, timeline_of }
import ./main { run_on, with_tool }

// Each bar is a quarter note. Each row has a start in playing order, and a size.
fn holding(first: Str, second: Str, rows: [(Int, Int)]) -> List<Bool> {
  editions = Editions(timeline_of("time 1/4 {first}"), timeline_of("time 1/4 {second}"))
  pieces =
    rows.flat_map(((start, size)) => editions.concordance.carry(quarters(start, start + size)))
  Pages(editions).hold_every_time(editions, pieces)
}

const twice = "|: bars 4 :|"

test "rows hold every time if they have each time through" {
  expect holding(twice, twice, [(1, 2), (5, 2)]) == [true, true]
  expect holding(twice, twice, [(5, 2)]) == [false]
}

test "rows don't hold every time if either part has another time through" {
  expect holding("{twice} x3", twice, [(1, 1), (5, 1), (9, 1)]) == [false, false, false]
  expect holding(twice, "{twice} x3", [(1, 1), (5, 1)]) == [false, false]
}

test "rows don't hold every time if a time through goes somewhere else" {
  expect holding("{twice} x3", "{twice} bars 4", [(1, 1), (5, 1), (9, 1)]) == [false, false, false]
}

test "flagged rows hold every time if each time through is flagged" {
  expect holding(`bar "X" |: bars 4 :| "Y" bar`, `bar "Y" bar`, [(2, 1), (6, 1)]) == [true, true]
}

test "a time through may be within a longer row" {
  expect holding(twice, twice, [(1, 3), (5, 2)]) == [false, true]
}

// Returns the places in each line that's printed with times through joined.
fn joined(first: Str, second: Str, place: Str) -> List<Text> {
  editions = Editions(timeline_of("time 3/4 {first}", "A"), timeline_of("time 3/4 {second}", "B"))
  lines = conversion.convert(editions, notes.parse("{place}: a"), :every_time).text.lines()
  lines[1..lines.size - 2].map(line => cells_of(line)[..2].join(" = "))
}

test "a time through that one part lacks is never covered by '(every time)'" {
  (two_times, three_times) = ("|: bars 8 :|", "|: bars 8 :| x3")
  placed: List<Text> = ["3 (1st time) = 3 (1st time)", "3 (2nd time) = 3 (2nd time)"]
  expect joined(three_times, two_times, "3") == placed + ["3 (3rd time) = FLAGGED: not in B"]
  expect joined(two_times, three_times, "3") == placed
  expect joined("|: bars 8 :| x4", two_times, "3")
    == placed + ["3 (3rd time) = FLAGGED: not in B", "3 (4th time) = FLAGGED: not in B"]
  expect joined(three_times, "bars 8", "3")
    == ["3 (1st time) = 3", "3 (2nd time) = FLAGGED: not in B", "3 (3rd time) = FLAGGED: not in B"]
}

test "a da capo that one part writes out is never covered by '(every time)'" {
  (signed, in_full) = ("|: bars 8 :| fine bars 8 da-capo", "|: bars 8 :| bars 16")
  placed: List<Text> = ["3 (1st time) = 3 (1st time)", "3 (2nd time) = 3 (2nd time)"]
  expect joined(signed, in_full, "3") == placed + ["3 (3rd time) = 19"]
  expect joined(in_full, signed, "3") == placed
}

test "lines are joined if their other time through is within a longer line" {
  minuet = "|: bars 7 [1 bar :| [2 bar ] fine bars 8 da-capo"
  expect joined(minuet, minuet, "6-9") == [
    "6-8 (1st time) = 6-8 (1st time)",
    "6-7 (every time) = 6-7 (every time)",
    "9 (every time) = 9 (every time)",
  ]
}

test "lines are joined though the parts number their times through differently" {
  first = "bars 4 |: bar [1 bar :| [2 bar ] fine bars 2 da-capo"
  expect joined(first, "bars 7 segno bar fine bars 7 dal-segno", "7")
    == ["7 (every time) = 8 (every time)"]
}

test "flagged lines are joined only if every time through has the same flag" {
  expect joined("|: bars 8 :|", "bars 5", "3") == ["3 (every time) = FLAGGED: can't be placed in B"]
  first = `bar "X" segno |: bars 4 :| "Y" bar fine "Z" bars 2 dal-segno`
  expect joined(first, `bar "X" "Y" bar "Z" bars 3`, "3") == [
    "3 (1st time) = FLAGGED: not in B",
    "3 (2nd time) = FLAGGED: not in B",
    "3 (3rd time) = FLAGGED: can't be placed in B",
  ]
}

test "--once gives one line to a note in a repeat, and without it each time has its own"
    with scenarios {
  parts = (
    `name "Violin" time 3/4 pickup 1/4 |: bars 8 :| bars 8`,
    `name "Cello" time 3/4 pickup 1/4 counted |: bars 8 :| bars 8`,
  )
  list = "3-4: softer\n5 beat 2+1/2: place the off-beat\n7 (2nd time): echo\n12: broaden\n"
  expected = """
    Violin                     Cello                      Note
    3-4 (every time)           4-5 (every time)           softer
    5 beat 2+1/2 (every time)  6 beat 2+1/2 (every time)  place the off-beat
    7 (2nd time)               8 (2nd time)               echo
    12                         13                         broaden

    4 notes, 0 flagged.

    """
  unjoined = """
    Violin          Cello           Note
    3-4 (1st time)  4-5 (1st time)  softer
    3-4 (2nd time)  4-5 (2nd time)  softer

    1 note, 0 flagged.

    """
  with_tool(() => {
    expect run_on("notes violin cello - --once", parts, list) == CommandResult { stdout: expected }
    expect run_on("notes violin cello -", parts, "3-4: softer\n")
      == CommandResult { stdout: unjoined }
  })
}

test "--once joins a da capo too, and keeps a remark on a rest" with scenarios {
  parts = (
    `name "Violin" "Menuetto" time 3/4 |: bars 8 :|: bars 16 :| fine "Trio" |: bars 8 :|: bars 8 :| da-capo`,
    `name "Cello" "Menuetto" time 3/4 |: rest 4 bars 4 :|: bars 16 :| fine "Trio" number 101 |: bars 8 :|: bars 8 :| da-capo`,
  )
  list = "27: dolce\n3: wait for the viola\n20-22: crescendo\n"
  expected = """
    Violin              Cello                                    Note
    27 (every time)     103 (every time)                         dolce
    3 (every time)      3 (every time), bar 3 of the 4-bar rest  wait for the viola
    20-22 (every time)  20-22 (every time)                       crescendo

    3 notes, 0 flagged.

    """
  with_tool(() => {
    expect run_on("notes violin cello - --once", parts, list) == CommandResult { stdout: expected }
  })
}

test "--once keeps lines apart where one part writes out the repeat" with scenarios {
  parts = (`name "Violin" time 4/4 |: bars 8 :| bars 8`, `name "Cello" time 4/4 bars 24`)
  list = "3-4: softer\n"
  expected = """
    Violin          Cello  Note
    3-4 (1st time)  3-4    softer
    3-4 (2nd time)  11-12  softer

    1 note, 0 flagged.

    """
  with_tool(() => {
    expect run_on("notes violin cello - --once", parts, list) == CommandResult { stdout: expected }
  })
}

test "--once joins flagged lines" with scenarios {
  parts = (
    `name "Violin" "Theme" time 2/4 |: bars 8 :| "Minore" |: bars 8 :| "Coda" bars 6`,
    `name "Cello" "Theme" time 2/4 |: bars 8 :| "Coda" bars 6`,
  )
  list = "2: lightly\n11-12: on the string\n18: slower\n"
  expected = """
    Violin              Cello                  Note
    2 (every time)      2 (every time)         lightly
    11-12 (every time)  FLAGGED: not in Cello  on the string
    18                  10                     slower

    3 notes, 1 flagged.

    """
  with_tool(() => {
    expect run_on("notes violin cello - --once", parts, list)
      == CommandResult { exit_code: 1, stdout: expected }
  })
}

test "--once joins lines that aren't next to each other, around music that's agreed to be lacking"
    with scenarios {
  parts =
    (`name "Violin" time 4/4 |: bars 8 :| bars 8`, `name "Cello" time 4/4 |: bars 6 :| bars 8`)
  list = "2-6: one long phrase\n"
  agreed = "\"Violin\" = \"Cello\"\n3-4 = none\n"
  expected = """
    Violin            Cello                  Note
    2 (every time)    2 (every time)         one long phrase
    3-4 (every time)  FLAGGED: not in Cello  one long phrase
    5-6 (every time)  3-4 (every time)       one long phrase

    1 note, 1 flagged.

    """
  with_tool(() => {
    expect run_on("notes violin cello - --once --agreed agreed", parts, list, agreed)
      == CommandResult { exit_code: 1, stdout: expected }
  })
}

test "--once joins neither different notes nor different endings" with scenarios {
  parts = (
    `name "Violin" time 4/4 |: bars 7 [1 bar :| [2 bar ] bars 4`,
    `name "Cello" time 4/4 |: bars 7 [1 bar :| [2 number 8 bar ] bars 4`,
  )
  list = "2: tenuto\n2: tenuto\n6-9: build\n"
  expected = """
    Violin          Cello            Note
    2 (every time)  2 (every time)   tenuto
    2 (every time)  2 (every time)   tenuto
    6-8 (1st time)  6-8a (1st time)  build
    6-7 (2nd time)  6-7 (2nd time)   build
    9 (2nd time)    8b (2nd time)    build

    3 notes, 0 flagged.

    """
  with_tool(() => {
    expect run_on("notes violin cello - --once", parts, list) == CommandResult { stdout: expected }
  })
}
