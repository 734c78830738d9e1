import server/scenarios { CommandResult }
import ./align { align, aligned }
import ./helpers { quarter, timeline_of }
import ./main { run_on, with_tool }

test "a landmark before a repeat sign is only passed once" {
  expect aligned(`bar "X" |: bars 4 :| "Y" bar`, `bar "X" bars 4 "Y" bar`)
    == "1 to 5 (1st time) = 1-5 | 2-5 (2nd time) ! - | 6 = 6"
}

test "a landmark that's typed before a jump is passed before it" {
  expect aligned(`bars 8 fine bars 8 "Reprise" da-capo`, `bars 16 "Reprise" bars 8`)
    == "1 (1st time) to 8 (2nd time) = 1-24"
  expect aligned(`|: bars 7 [1 bar "Again" :| [2 bar ]`, `bars 8 "Again" bars 8`)
    == "1 (1st time) to 9 (2nd time) = 1-16"
}

test "a landmark isn't taken for a later pass of one in a repeat" with scenarios {
  (first, second) = (`time 3/4 |: bars 4 "dolce" bars 4 :|`, `time 3/4 bars 12 "dolce" bars 20`)
  expected = """
    violin        cello                              Note
    6 (1st time)  FLAGGED: can't be placed in cello  softer
    6 (2nd time)  FLAGGED: can't be placed in cello  softer

    1 note, 1 flagged.

    """
  with_tool(() => {
    expect run_on("notes violin cello -", (first, second), "6: softer\n")
      == CommandResult { exit_code: 1, stdout: expected }
  })
}

test "whatever is cut around a repeat or a jump, a marking isn't taken for a later pass" {
  // Each marked bar is a whole note long. The edition that writes it out marks just the first.
  marked = each(`"dolce" bar`, "time 2/4 bars 2 time 4/4")
  (open, close, times) = each(("|:", ":|", 2), ("|:", ":| x3", 3), ("segno", "dal-segno", 2))
  (cut_before, cut_after) = (each(1..=7), each(0..=7))
  signed = timeline_of("time 4/4 {open} bar {marked} bar {close}")
  full = timeline_of("time 4/4 bars {cut_before + 1} {marked} bars {3 * times - 2 + cut_after}")
  for passage in align(full, signed).passages.filter(it => it.kind is :paired) {
    expect passage.first.start - passage.second.start == 4 * quarter * cut_before
  }

  for passage in align(signed, full).passages.filter(it => it.kind is :paired) {
    expect passage.second.start - passage.first.start == 4 * quarter * cut_before
  }
}

test "a later pass is matched if the first is too, or is in another stretch" {
  expect aligned(`|: bar "X" bar :|`, `bars 2 "X" bars 3 "X" bar`)
    == "1 (1st time) ? 1-2 | 2 (1st time) to 1 (2nd time) ? 3-5 | 2 (2nd time) = 6"
  expect aligned(`bar "X" bar fine "Y" bar da-capo`, `bars 2 "Y" bars 3 "X" bar`)
    == "1-2 (1st time) = 1-2 | 3 to 1 (2nd time) ? 3-5 | 2 (2nd time) = 6"
}

test "the second of two landmarks that are each typed may be matched alone" {
  expect aligned(`bar "X" bars 2 "X" bar`, `bars 3 "X" bars 5`) == "1-3 = 1-3 | 4 ? 4-8"
  expect aligned(`bar fine bar "X" da-capo bar "X" da-capo`, `bars 4 "X" bars 5`)
    == "1 (1st time) to 3 = 1-4 | 1 (3rd time) ? 5-9"
}
