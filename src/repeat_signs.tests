import server/scenarios { CommandResult }
import ./align { align, aligned }
import ./concordance { Passage }
import ./helpers { quarter, timeline_of }
import ./main { run_on, with_tool }

test "repeat signs confine a cut" {
  expect aligned("|: bars 8 :| bars 12 |: bars 8 :|", "|: bars 8 :| bars 8 |: bars 8 :|")
    == "1 (1st time) to 8 (2nd time) = 1 (1st time) to 8 (2nd time) | 9-20 ? 9-16"
      + " | 21 (1st time) to 28 (2nd time) = 17 (1st time) to 24 (2nd time)"
}

test "a cut inside a repeat is a cut each time through" {
  expect aligned("|: bars 8 :| bar", "|: bars 6 :| bar")
    == "1-8 (1st time) ? 1-6 (1st time) | 1-8 (2nd time) ? 1-6 (2nd time) | 9 = 7"
}

test "repeats aren't matched if one part has more of them" {
  expect aligned("|: bar :| |: bar :| |: bars 2 :|", "|: bar :| |: bar :|")
    == "1 (1st time) to 4 (2nd time) ? 1 (1st time) to 2 (2nd time)"
}

test "each edition may write out a different repeat" {
  expect aligned("|: bars 4 :| bars 8", "bars 8 |: bars 4 :|")
    == "1 (1st time) to 12 = 1 to 12 (2nd time)"
  expect aligned("|: bars 4 :| bars 9", "bars 8 |: bars 4 :|")
    == "1 (1st time) to 13 ? 1 to 12 (2nd time)"
}

test "repeats aren't matched if one begins at or after a landmark that only its part has" {
  trio =
    each(`bars 2 "Trio" |: bars 4 :|`, `bar "Trio" bar |: bars 4 :|`, `bars 2 |: "Trio" bars 4 :|`)
  (long, short) = ("{trio} bars 4", "bars 2 |: bars 4 :| bar")
  expect aligned(long, short) == "1 to 10 ? 1 to 7" and aligned(short, long) == "1 to 7 ? 1 to 10"
}

test "the shorter part's own landmark stops repeats from matching too, before any of them" {
  (long, short) = ("|: bar :| |: bar :| bars 4", `|: bar :| "Trio" |: bar :| bar`)
  expect aligned(long, short) == "1 (1st time) to 6 ? 1 (1st time) to 3"
  expect aligned(short, long) == "1 (1st time) to 3 ? 1 (1st time) to 6"
}

test "one part's own landmark stops repeats from matching, though the barring pairs all before it" {
  long = `time 2/4 bars 4 "Trio" time 3/4 |: bars 8 :| time 4/4 bars 14`
  short = "time 2/4 bars 4 time 4/4 |: bars 6 :|"
  expect aligned(long, short) == "1-4 = 1-4 | 5 (1st time) to 26 ? 5 (1st time) to 10 (2nd time)"
  expect aligned(short, long) == "1-4 = 1-4 | 5 (1st time) to 10 (2nd time) ? 5 (1st time) to 26"
}

test "a landmark is one part's own if the other only has it in another stretch" {
  expect aligned(`"Trio" bar "A" bars 4 "Trio" |: bars 2 :|`, `"Trio" bar "A" |: bars 2 :|`)
    == "1 = 1 | 2 to 7 (2nd time) ? 2 (1st time) to 3 (2nd time)"
}

test "repeats are matched after a landmark that both parts have in the stretch" {
  expect aligned(`bars 2 "X" bars 2 "X" |: bars 2 :|`, `bars 2 "x." |: bars 2 :|`)
    == "1-4 ? 1-2 | 5 (1st time) to 6 (2nd time) = 3 (1st time) to 4 (2nd time)"
}

test "repeats are matched if one part's own landmark is partway through the last of them" {
  expect aligned(`bar |: bar "dolce" bar :| bars 4`, "bar |: bars 2 :| bars 3")
    == "1 to 3 (2nd time) = 1 to 3 (2nd time) | 4-7 ? 4-6"
}

test "one part's own landmark at the start, or after the repeats, leaves the repeats matched"
    with scenarios {
  parts = (
    `time 4/4 "Allegro" |: bars 8 :| bars 6 "dolce" bars 6 "Coda" bars 4`,
    `time 4/4 |: bars 8 :| bars 8 "Coda" bars 4`,
  )
  expected = """
    violin          cello              Beats  Remarks
    1-8 (1st time)  1-8 (1st time)        32  Allegro
    1-8 (2nd time)  1-8 (2nd time)        32
    9-20            9-16            48 vs 32  CUT somewhere in here
    21-24           17-20                 16  Coda

    Cut: cello lacks 16 beats (4 bars) somewhere in violin 9-20.
      To narrow it down, give both parts a landmark in there.

    """
  with_tool(() => {
    expect run_on("compare violin cello", parts) == CommandResult { stdout: expected }
  })
}

test "a Trio that the cello lacks isn't taken for the Allegro's repeat" with scenarios {
  parts = (
    `time 4/4 "Allegro" bars 16 "Trio" |: bars 8 :| "Coda" bars 4`,
    `time 4/4 "Allegro" |: bars 8 :| "Coda" bars 4`,
  )
  compared = """
    violin                          cello           Beats  Remarks
    1-8                             1-8 (1st time)     32  Allegro
    9-16                            1-8 (2nd time)     32  repeat written out in violin
    17 (1st time) to 24 (2nd time)  -                  64  Trio; CUT: not in cello
    25-28                           9-12               16  Coda

    Cut: cello lacks 64 beats (16 bars) at violin 17 (1st time) to 24 (2nd time).
      cello goes on at 9.

    """
  to_cello = """
    violin         cello                  Note
    3              3 (1st time)           lighter
    18 (1st time)  FLAGGED: not in cello  sul tasto
    18 (2nd time)  FLAGGED: not in cello  sul tasto

    2 notes, 1 flagged.

    """
  to_violin = """
    cello         violin  Note
    2 (1st time)  2       shorter
    2 (2nd time)  10      shorter
    9             25      together

    2 notes, 0 flagged.

    """
  with_tool(() => {
    expect run_on("compare violin cello", parts) == CommandResult { stdout: compared }
    expect run_on("notes violin cello -", parts, "3: lighter\n18: sul tasto\n")
      == CommandResult { exit_code: 1, stdout: to_cello }
    expect run_on("notes cello violin -", parts, "2: shorter\n9: together\n")
      == CommandResult { stdout: to_violin }
  })
}

test "a missing Trio of another length than the repeat is the cut, with the shorter part first"
    with scenarios {
  parts = (
    `time 4/4 "Allegro" bars 16 "Trio" |: bars 12 :| "Coda" bars 4`,
    `time 4/4 "Allegro" |: bars 8 :| "Coda" bars 4`,
  )
  expected = """
    cello           violin                          Beats  Remarks
    1-8 (1st time)  1-8                                32  Allegro
    1-8 (2nd time)  9-16                               32  repeat written out in violin
    -               17 (1st time) to 28 (2nd time)     96  Trio; CUT: not in cello
    9-12            29-32                              16  Coda

    Cut: cello lacks 96 beats (24 bars) at violin 17 (1st time) to 28 (2nd time).
      cello goes on at 9.

    """
  with_tool(() => {
    expect run_on("compare cello violin", parts) == CommandResult { stdout: expected }
  })
}

test "a variation that's left out isn't taken for the theme's repeats" with scenarios {
  parts = (
    `time 2/4 "Theme" bars 36 "Var 1" |: bars 8 :| |: bars 10 :| "Var 2" bars 4`,
    `time 2/4 "Theme" |: bars 8 :| |: bars 10 :| "Var 2" bars 4`,
  )
  expected = """
    violin            cello                  Note
    20                12 (1st time)          sing
    30-36             12-18 (2nd time)       build
    37-38 (1st time)  FLAGGED: not in cello  build
    37-38 (2nd time)  FLAGGED: not in cello  build
    55                19                     tempo

    3 notes, 1 flagged.

    """
  with_tool(() => {
    expect run_on("notes violin cello -", parts, "20: sing\n30-38: build\n55: tempo\n")
      == CommandResult { exit_code: 1, stdout: expected }
  })
}

test "if more than a Trio is missing, its whole stretch is in doubt" with scenarios {
  parts = (
    `time 4/4 "Allegro" bars 16 "Trio" |: bars 8 :| bars 4 "Coda" bars 4`,
    `time 4/4 "Allegro" |: bars 8 :| bars 2 "Coda" bars 4`,
  )
  expected = """
    violin   cello                   Beats  Remarks
    1 to 28  1 (1st time) to 10  144 vs 72  CUT somewhere in here
    29-32    11-14                      16  Coda

    Cut: cello lacks 72 beats (18 bars) somewhere in violin 1 to 28.
      To narrow it down, give both parts a landmark in there.

    """
  with_tool(() => {
    expect run_on("compare violin cello", parts) == CommandResult { stdout: expected }
  })
}

test "repeats still locate a cut after a named pickup" {
  start = "bar bar 3/4 {each(`"X" pickup 1/4`, `pickup 1/4 "X"`)}"
  expect aligned("{start} |: bars 4 :|", "{start} bars 4")
    == "1 to 6 (1st time) = 1-6 | 3-6 (2nd time) ! -"
  expect aligned("{start} |: bars 4 :| bars 4", `|: bar :| "X" "dolce" |: bars 4 :| bars 3`)
    == "1 to 6 (2nd time) = 1 (1st time) to 5 (2nd time) | 7-10 ? 6-8"
}

test "repeat signs on opposite sides of a named pickup aren't matched" {
  expect aligned(
    `bar bar 3/4 "X" |: pickup 1/4 bar bar 3/4 :| pickup 1/4 bar`,
    `bars 2 "X" |: bars 2 :| bars 2`,
  ) == "1 to 2 beat 3 = 1 to 2 beat 3 | 2 beat 4 (1st time) to 5 ? 2 beat 4 to 6"
}

test "a note isn't moved by a beat where only one part repeats the opening upbeat" with scenarios {
  first = `time 3/4 pickup 1/4 |: bars 7 [1 bar :| [2 number 8 bar ] bars 20 "Coda" bars 4`
  second = `time 3/4 |: pickup 1/4 bars 7 bar 2/4 :| pickup 1/4 bars 16 "Coda" bars 4`
  list = "3 (2nd time): echo\n30: broaden\n"
  expected = """
    violin        cello                              Note
    3 (2nd time)  FLAGGED: can't be placed in cello  echo
    30            26                                 broaden

    2 notes, 1 flagged.

    """
  with_tool(() => {
    expect run_on("notes violin cello -", (first, second), list)
      == CommandResult { exit_code: 1, stdout: expected }
  })
}

// Each plays `upbeat` beats and then four bars, several times. The last bar stops short, for the
// pickup to what follows.
table Signs        | text: Str {
  before_pickup    | "|: NAME PICKUP bars 3 SHORT :| xALL PICKUP"
  with_endings     | "|: NAME PICKUP bars 3 [EARLY SHORT :| [ALL SHORT ] PICKUP"
  after_pickup     | "NAME PICKUP |: bars 4 :| xALL"
  dividing_the_bar | "PICKUP NAME |: bars 3 SHORT PICKUP :| xALL"
  ends_filled_up   | "|: PICKUP NAME bars 3 [EARLY SHORT :| [ALL bar ]"
}

fn Signs.typed(self, name: Str, upbeat: Int, times: Int) -> Text {
  @text
    .replace("NAME", name)
    .replace("PICKUP", "pickup {upbeat}/4")
    .replace("SHORT", "bar {4 - upbeat}/4")
    .replace("EARLY", if times == 2 { "1" } else { "1,2" })
    .replace("ALL", "{times}")
}

test "whichever side of a pickup the repeat signs are, a cut beside them moves no beat" {
  (upbeat, times, name) = (each(1, 3), each(2, 3), each("", `"A"`))
  (ours, theirs) = (each(Signs.all), each(Signs.all))

  // The repeat opens the piece, or the cut is in the bars before it, or in those after it.
  (before, cut_before) = each((0, 0), (4, 0), (4, 2))
  texts = [(ours, 0, 0), (theirs, cut_before, 2 - cut_before)].map(((signs, early, late)) => {
    lead_in = if before == 0 { "" } else { "bars {before - early} bar {4 - upbeat}/4" }
    "time 4/4 {lead_in} {signs.typed(name, upbeat, times)} bars {6 - late} \"Coda\" bar"
  })

  (full, short) = (timeline_of(texts[0]), timeline_of(texts[1]))
  coda = full.span().end - 4 * quarter
  for Passage { kind, first, second } in align(full, short).passages {
    if kind is not :paired { continue }
    cut = if first.start >= coda { 2 } else if first.start > 0 { cut_before } else { 0 }
    expect first.start - second.start == 4 * quarter * cut
  }
}
