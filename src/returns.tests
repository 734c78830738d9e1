import server/scenarios { CommandResult }
import ./align { aligned }
import ./main { run_on, with_tool }

test "a missing da capo isn't taken for a repeat that passes its name" with scenarios {
  first = `time 3/4 "Menuetto" |: bars 8 :| bars 12 fine "Trio" bars 16 da-capo`
  second = each(`time 3/4 "Menuetto" bars 8 :| bars 12`, `time 3/4 |: "Menuetto" bars 8 :| bars 12`)
  list = "3 (2nd time): echo\n12 (1st time): lighter\n12 (2nd time): broaden\n"
  expected = """
    violin         cello                  Note
    3 (2nd time)   3 (2nd time)           echo
    12 (1st time)  12                     lighter
    12 (2nd time)  FLAGGED: not in cello  broaden

    3 notes, 1 flagged.

    """
  with_tool(() => {
    expect run_on("notes violin cello -", (first, second), list)
      == CommandResult { exit_code: 1, stdout: expected }
  })
}

test "a missing section isn't taken for a repeat that passes the same name" with scenarios {
  first = `time 3/4 "Allegro" |: bars 8 :| bars 16 "Adagio" bars 4 "Allegro" bars 24`
  second = `time 3/4 |: "Allegro" bars 8 :| bars 16`
  list = "12: lighter\n40: press on\n"
  expected = """
    violin  cello                  Note
    12      12                     lighter
    40      FLAGGED: not in cello  press on

    2 notes, 1 flagged.

    """
  with_tool(() => {
    expect run_on("notes violin cello -", (first, second), list)
      == CommandResult { exit_code: 1, stdout: expected }
  })
}

test "a note on a missing variation isn't placed in one that's named after its '|:'"
    with scenarios {
  first = `time 3/4 "Theme" bars 8 "Var. 1" bars 8 "Var. 2" |: bars 8 :| "Var. 3" |: bars 8 :|`
  second = `time 3/4 "Theme" bars 8 |: "Var. 2" bars 8 :|`
  list = "19: legato\n27: spiccato\n"
  expected = """
    violin         cello                  Note
    19 (1st time)  11 (1st time)          legato
    19 (2nd time)  11 (2nd time)          legato
    27 (1st time)  FLAGGED: not in cello  spiccato
    27 (2nd time)  FLAGGED: not in cello  spiccato

    2 notes, 1 flagged.

    """
  with_tool(() => {
    expect run_on("notes violin cello -", (first, second), list)
      == CommandResult { exit_code: 1, stdout: expected }
  })
}

test "a name inside a repeat still counts each time, if the other part retypes it there" {
  opening = `"Tutti" |: bars 8 :| "Solo" bars 8`
  expect aligned("{opening} \"Tutti\" bars 8 \"Tutti\" bars 6", "{opening} |: \"Tutti\" bars 8 :|")
    == "1 (1st time) to 24 = 1 (1st time) to 24 (1st time) | 25-30 ? 17-24 (2nd time)"
}

test "a name before a filled-up opening bar may be the one that's after the other's '|:'" {
  expect aligned(`"A" bar |: bars 4 :| "B" bars 4 "A" bars 8`, `pickup 1/4 |: "A" bars 4 :|`)
    == "1 beats 1-3 ~ - | 1 beat 4 to 5 (2nd time) = 0 beat 4 to 4 (2nd time) | 6-17 ! -"
}

test "a repeat may have one name before it, and the same on the pickup that ends it" {
  expect aligned(
    `"A" pickup 1/4 |: bar 3/4 pickup 1/4 :| |: "A" bar :| x3`,
    `|: "A" pickup 1/4 bar 3/4 :| "A" pickup 1/4 |: bar 3/4 "A" pickup 1/4 :| x3`,
  ) == "0 beat 4 to 2 (3rd time) = 0 beat 4 (1st time) to 2 (3rd time)"
}
