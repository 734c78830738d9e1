import ./helpers { quarter, quarters, timeline_of }

// It plays bars 1 2 3, 1 2 4, 5, and then 1 2 4 again.
const minuet = "time 3/4 |: bars 2 [1 bar :| [2 bar ] fine bar da-capo"

test "each time through is at the same place on the page" {
  part = timeline_of(minuet)
  page = Page(part)
  for start in [1, 10, 22] {
    expect page.locate(part, quarters(start, start + 4)) == quarters(1, 5)
  }

  expect page.locate(part, quarters(27, 30)) == quarters(9, 12)
}

test "adds up all the times through some of the page" {
  page = Page(timeline_of(minuet))
  expect [0, 3, 6, 9, 12].map(start => page.ticks_played(quarters(start, start + 3)) / quarter)
    == [9, 9, 3, 6, 3]
  expect page.ticks_played(quarters(5, 7)) == 4 * quarter
}
