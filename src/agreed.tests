import random
import ./helpers { span }

fn same(ours: Int, theirs: Int, size: Int) -> Stretch {
  Stretch { first: span(ours, ours + size), second: span(theirs, theirs + size) }
}

test "pairs two places beat for beat, wherever either of them jumps" {
  expect beat_for_beat([span(0, 3), span(8, 11)], [span(1, 3), span(5, 9)])
    == [same(0, 1, 2), same(2, 5, 1), same(8, 6, 3)]
}

test "lines may repeat, overlap or run on from each other" {
  lines = [same(4, 5, 2), same(0, 1, 3), same(1, 2, 3), same(4, 5, 2), same(6, 9, 1)].map(
    stretch => Statements { same: [stretch] }
  )
  expect combine(lines).same == [same(0, 1, 6), same(6, 9, 1)]
}

test "says how two lines contradict each other" {
  (stretch, contradiction) = each(
    (same(6, 0, 2), Contradiction.crossing),
    (same(3, 8, 2), Contradiction.second_counterpart),
    (same(8, 3, 2), Contradiction.second_counterpart),
  )

  expect combine([
    Statements { same: [same(2, 2, 2)] },
    Statements { same: [stretch] },
  ]) fails Clash { later: 1, earlier: 0, contradiction }
}

type Start = u8 where it < 24
type Few = u8 where 1 <= it <= 4

// A line about so many ticks. One that's played again is about those 12 later too.
data Drawn { start: Start, shift: Few, size: Few, is_played_again: Bool, entries: Entries }
type Entries = both | only_first | only_second
type Lines = List<Drawn> where it.size <= 7

fn Drawn.statements(self) -> Statements {
  stretches = [Int(@start), Int(@start) + 12][..if @is_played_again { 2 } else { 1 }].map(
    start => same(start, start + @shift, @size)
  )
  match @entries {
    :both => Statements { same: stretches }
    :only_first => Statements { only_first: stretches.map(it => it.first) }
    :only_second => Statements { only_second: stretches.map(it => it.second) }
  }
}

// Lists each tick of the first part that's paired, with its counterpart.
fn ticks_of(stretches: [Stretch]) -> List<(Int, Int)> {
  stretches.flat_map(it => {
    List.filled_by(it.first.size(), nth => (Int(it.first.start) + nth, Int(it.second.start) + nth))
  })
}

// README.md's rule, a tick at a time.
fn contradict(a: Statements, b: Statements) -> Bool {
  ticks_of(a.same).any(x => ticks_of(b.same).any(y => (x.0 - y.0).sign() != (x.1 - y.1).sign()))
    or pairs_what_is_lacking(a, b)
    or pairs_what_is_lacking(b, a)
}

fn pairs_what_is_lacking(a: Statements, b: Statements) -> Bool {
  ticks_of(a.same).any(((ours, theirs)) => has(b.only_first, ours) or has(b.only_second, theirs))
}

fn has(spans: [Span], tick: Int) -> Bool { spans.any(it => it.start <= tick < it.end) }

test "refuses the first line that contradicts an earlier one, or else keeps just what's said" (
  drawn: Lines,
  seed: u8,
) {
  var lines = drawn.map(line => line.statements())
  for later in 0..lines.size {
    earlier = lines[..later].find_where(line => contradict(line, lines[later])) else continue
    _ = combine(lines) catch clash {
      expect (clash.later, clash.earlier) == (later, earlier)
      return
    }

    panic("line {later} was accepted")
  }

  agreed = combine(lines)
  expect ticks_of(agreed.same)
    == Set.of(lines.flat_map(line => ticks_of(line.same))).keys().sorted()

  for tick in 0..48 {
    expect has(agreed.only_first.spans, tick) == lines.any(line => has(line.only_first, tick))
    expect has(agreed.only_second.spans, tick) == lines.any(line => has(line.only_second, tick))
  }

  var rng = random.new(seed)
  rng.shuffle(edit lines)
  expect combine(lines) == agreed
}
