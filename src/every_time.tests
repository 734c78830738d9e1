import ./helpers { quarters, timeline_of }

// Each bar is a quarter note. Each row has a start in playing order, and a size.
fn holding(first: Str, second: Str, rows: [(Int, Int)]) -> List<Bool> {
  editions = Editions(timeline_of("time 1/4 {first}"), timeline_of("time 1/4 {second}"))
  pieces =
    rows.flat_map(((start, size)) => editions.concordance.carry(quarters(start, start + size)))
  Pages(editions).hold_every_time(editions, pieces)
}

const twice = "|: bars 4 :|"

test "rows hold every time if they have each time through" {
  expect holding(twice, twice, [(1, 2), (5, 2)]) == [true, true]
  expect holding(twice, twice, [(5, 2)]) == [false]
}

test "rows don't hold every time if either part has another time through" {
  expect holding("{twice} x3", twice, [(1, 1), (5, 1), (9, 1)]) == [false, false, false]
  expect holding(twice, "{twice} x3", [(1, 1), (5, 1)]) == [false, false]
}

test "rows don't hold every time if a time through goes somewhere else" {
  expect holding("{twice} x3", "{twice} bars 4", [(1, 1), (5, 1), (9, 1)]) == [false, false, false]
}

test "flagged rows hold every time if each time through is flagged" {
  expect holding(`bar "X" |: bars 4 :| "Y" bar`, `bar "Y" bar`, [(2, 1), (6, 1)]) == [true, true]
}

test "a time through may be within a longer row" {
  expect holding(twice, twice, [(1, 3), (5, 2)]) == [false, true]
}
