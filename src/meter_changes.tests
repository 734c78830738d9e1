import server/scenarios { CommandResult }
import ./align { aligned }
import ./main { run_on, with_tool }

test "a change of meter serves as a landmark" {
  expect aligned("bars 8 time 3/4 bars 8", "bars 6 time 3/4 bars 8") == "1-8 ? 1-6 | 9-16 = 7-14"
}

test "a change of meter that a cut leaves at a landmark isn't matched with another" {
  with_episode = `"Waltz" time 3/4 bars 4 "Episode" time 2/4 bars 2 time 3/4 bars 4 "Coda" bar`
  with_intro = `time 2/4 bars 2 "Waltz" time 3/4 bars 4 "Coda" bar`
  expect aligned(with_episode, with_intro) == "- ! 1-2 | 1-4 = 3-6 | 5-10 ! - | 11 = 7"
  expect aligned(with_intro, with_episode) == "1-2 ! - | 3-6 = 1-4 | - ! 5-10 | 7 = 11"

  expect aligned(`bar time 2/4 bar time 4/4 bar "End"`, `bar "End" time 2/4 bar`)
    == "1-3 ? 1 | - ! 2"
}

test "a cut that a dal segno passes again is a cut both times" {
  full = `time 2/4 bars 2 segno "A" bars 2 "B" time 3/4 bars 3 "C" bars 3 dal-segno`
  expect aligned(full, `time 2/4 bars 2 segno "C" time 3/4 bars 3 dal-segno`)
    == "1-2 = 1-2 | 3-7 (1st time) ! - | 8-10 (1st time) = 3-5 (1st time) | 3-7 (2nd time) ! -"
      + " | 8-10 (2nd time) = 3-5 (2nd time)"
}

test "a note is flagged if the parts are equally long, but change meter out of step"
    with scenarios {
  first = "time 2/4 bars 3 time 3/4 bars 2 time 2/4 bars 3 time 3/4 bars 2"
  second = "time 2/4 bars 6 time 3/4 bars 4"
  expected = """
    violin  cello                              Note
    4       FLAGGED: can't be placed in cello  lighter

    1 note, 1 flagged.

    """
  with_tool(() => {
    expect run_on("notes violin cello -", (first, second), "4: lighter\n")
      == CommandResult { exit_code: 1, stdout: expected }
  })
}

test "a change of meter beside a named pickup goes with the name" {
  trio =
    each(`time 5/4 "Trio" pickup 1/4`, `time 5/4 pickup 1/4 "Trio"`, `"Trio" pickup 1/4 time 5/4`)
  expect aligned("bar bar 3/4 {trio} bars 4", `bars 2 "Trio" time 5/4 bars 4`) == "1-6 = 1-6"
}
