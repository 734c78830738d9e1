// Each character is a tick, and a letter is a signpost at the start of its tick.
fn signposts_in(picture: Str) -> List<Signpost> {
  var found = List<Signpost>()
  for at, byte in picture.bytes {
    if byte != '.' { found.push(Signpost { key: "{Char(byte)}", at }) }
  }

  found
}

fn agree_on(first: Str, second: Str) -> Agreement {
  stretch = Stretch {
    first: Span { start: 0, end: first.size },
    second: Span { start: 0, end: second.size },
  }

  agree(signposts_in(first), signposts_in(second), stretch)
}

fn anchors_of(first: Str, second: Str) -> List<(Int, Int)> {
  agree_on(first, second).pairs.map(pair => (pair.first.at, pair.second.at))
}

test "matches what both parts have" {
  expect anchors_of("a..b..c..", "a.x.c..") == [(0, 0), (6, 4)]
}

test "a landmark that comes round twice is matched where it needs no cut" {
  expect anchors_of("a...a...", "....a...") == [(4, 4)]
}

test "a match that could be either of two isn't trusted" {
  expect anchors_of("a...a...b", "a...b") == [(8, 4)]
  expect agree_on(".a.b.", ".b.a.") == Agreement { pairs: [], score: Score { matches: 1, cuts: 2 } }
}

test "the order of the landmarks at one barline doesn't matter" {
  (a, b) = (Signpost { key: "a", at: 2 }, Signpost { key: "b", at: 2 })
  whole = Span { start: 0, end: 4 }
  agreement = agree([a, b], [b, a], Stretch { first: whole, second: whole })
  expect Set.of(agreement.pairs.map(pair => pair.downbeats())).keys()
      == [Anchor { first: 2, second: 2 }]
    and agreement.score.cuts == 0
}

// Lists every reading from these ticks on.
fn readings(first: Str, second: Str, from_first: Int, from_second: Int) -> List<List<(Int, Int)>> {
  var all: List<List<(Int, Int)>> = [[]]
  for i in from_first..first.size {
    for j in from_second..second.size {
      if first[i] == '.' or first[i] != second[j] { continue }
      for rest in readings(first, second, i + 1, j + 1) { all.push([(i, j)] + rest) }
    }
  }

  all
}

fn rank(reading: [(Int, Int)], first: Str, second: Str) -> (Int, Int) {
  var leads = [0] + reading.map(((i, j)) => i - j) + [first.size - second.size]
  leads.dedup()
  (reading.size, 1 - leads.size)
}

type Mark = u8 where it < 4
type Picture = List<Mark> where it.size <= 8

test "trusts just what all the best readings have, found by trying them all" (
  a: Picture,
  b: Picture,
) {
  first = a.map(mark => ".abc"[mark..mark + 1]).join("")
  second = b.map(mark => ".abc"[mark..mark + 1]).join("")
  all = readings(first, second, 0, 0)
  top = all.map(reading => rank(reading, first, second)).max() else panic("there's the empty one")
  best = all.filter(reading => rank(reading, first, second) == top)

  agreement = agree_on(first, second)
  expect (agreement.score.matches, -agreement.score.cuts) == top
  expect agreement.pairs.map(pair => (pair.first.at, pair.second.at))
    == best[0].filter(pair => best.all(reading => reading.has(pair)))
}
