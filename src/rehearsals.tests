// Checks what the program makes of agreed lines, on made-up parts.
import ./agreed { Agreed, Statements }
import ./agreed_file
import ./align { align }
import ./anchors { Stretch }
import ./concordance { Concordance, Passage }
import ./editions { Editions }
import ./equivalents
import ./helpers { cells_of, quarter, timeline_of }
import ./notes
import ./oddities { Phrase, odd_part }
import ./printer { Cut, Few, Piece, Print, print }
import ./timeline { Span, Timeline }

// Odd parts are measured in these.
pub const step = quarter / 6

// Returns where the second part has a tick of the first.
fn place_of(concordance: Concordance, tick: Int) -> Int? {
  found = try concordance.passages.first_where(it => it.first.start <= tick < it.first.end)
  if found.kind is :paired { tick - found.first.start + found.second.start } else { none }
}

pub type Entries = both | only_first | only_second

// A line about so many steps, some way after the line before it.
pub data Drawn { entries: Entries, skips: [Skip; 2], size: Length }
pub type Skip = u8 where it <= 40
pub type Length = u8 where 1 <= it <= 40

// They're true of nothing, but they don't contradict each other.
pub fn statements(lines: [Drawn], first: Timeline, second: Timeline, unit: Int) -> Statements {
  var said = Statements {}, ours = 0, theirs = 0
  for Drawn { entries, skips, size } in lines {
    (our_start, their_start) =
      (ours + Int(skips[0]) * step / unit * unit, theirs + Int(skips[1]) * step / unit * unit)
    ticks = (Int(size) * step).round_up(unit)
    ours = our_start + if entries is :only_second { 0 } else { ticks }
    theirs = their_start + if entries is :only_first { 0 } else { ticks }
    if ours > first.span().end or theirs > second.span().end { break }
    stretch = Stretch {
      first: Span { start: our_start, end: ours },
      second: Span { start: their_start, end: theirs },
    }

    match entries {
      :both => said.same.push(stretch)
      :only_first => said.only_first.push(stretch.first)
      :only_second => said.only_second.push(stretch.second)
    }
  }

  said
}

test "whatever is said about any two parts is kept, whichever part is given first" (
  a: List<Phrase>,
  b: List<Phrase>,
  lines: List<Drawn>,
) {
  (first, second) = (odd_part(a, "A"), odd_part(b, "B"))
  said = statements(lines, first, second, each(step, quarter))
  swapped = Statements {
    same: said.same.map(it => it.swapped()),
    only_first: said.only_second,
    only_second: said.only_first,
  }

  (there, back) = (align(first, second, Agreed(said)), align(second, first, Agreed(swapped)))
  for Stretch { first: ours, second: theirs } in said.same {
    for nth in 0..ours.size() by step {
      expect place_of(there, ours.start + nth) == theirs.start + nth
    }
  }

  for (concordance, gaps) in [(there, said.only_first), (back, said.only_second)] {
    for gap in gaps {
      for tick in gap.start..gap.end by step { expect place_of(concordance, tick) is none }
    }
  }

  // Just the order of two cuts at one place depends on which part is first.
  expect there.passages.filter(it => it.kind is :paired | :unsure)
    == back.passages
      .filter(it => it.kind is :paired | :unsure)
      .map(it => Passage { ..it, first: it.second, second: it.first })
}

test "with no cut, any rows of the table may be typed as lines, and change nothing" (
  piece: Piece,
  picks: List<u8>,
  has_every_bar: Bool,
) {
  (first, second) = (timeline_of(print(piece, 0).text, "A"), timeline_of(print(piece, 1).text, "B"))
  plain = equivalents.text(Editions(first, second), has_every_bar)
  rows = plain.cut_text("\n\n").0.lines()[1..]
  var file = `"B" = "A"`
  for pick in picks {
    cells =
      cells_of(rows[Int(pick) % rows.size]).map(cell => if cell == "-" { "none" } else { cell })
    file.add("\n{cells[1]} = {cells[0]}")
  }

  said = agreed_file.parse(file, "A", "B").measure(first, second)
  expect equivalents.text(Editions(first, second, said), has_every_bar) == plain
}

// Returns the span of each bar that the printer names. It lasts until the next one begins.
fn bars_of(printed: Print, part: Timeline) -> Map<Text, Span> {
  starts = printed.places
    .map((name, place) => (notes.parse("{place}: x")[0].spans(part)[0].start, name))
    .sorted()
  var bars = Map<Text, Span>()
  if starts[0].0 > 0 {
    bars["upbeat"] = Span { start: starts[0].0 - quarter, end: starts[0].0 }
  }

  for index, (start, name) in starts {
    bars[name] = Span { start, end: starts.get(index + 1)?.0 else part.span().end }
  }

  bars
}

// Two editions of a piece, of which the second has a cut, and all that's true of their bars.
data History { full: Timeline, shortened: Timeline, truth: Statements, texts: Text }

fn history(piece: Piece, place: u8, size: Few, restates_tempo: Bool) -> History? {
  total = piece.sections.sum(section => Int(section.bars))
  if total <= size { return none }
  start = Int(place) % (total - size + 1)
  prints = (print(piece, 0), print(piece, 1, Cut { start, end: start + size, restates_tempo }))
  (full, shortened) = (timeline_of(prints.0.text), timeline_of(prints.1.text))
  kept = bars_of(prints.1, shortened)
  var truth = Statements {}
  for name, span in bars_of(prints.0, full) {
    if kept.get(name) is some(second) {
      truth.same.push(Stretch { first: span, second })
    } else {
      truth.only_first.push(span)
    }
  }

  History { full, shortened, truth, texts: "{prints.0.text} / {prints.1.text}" }
}

// Given these lines, every bar that both editions have has to be found, and no other.
fn History.expect_all_found(self, said: Statements) {
  concordance = align(@full, @shortened, Agreed(said))
  is_exact = @truth.same.all(it => place_of(concordance, it.first.start) == it.second.start)
    and @truth.only_first.all(it => place_of(concordance, it.start) is none)
  if not is_exact { panic("{concordance.passages} for {@texts}, given {said}") }
}

test "once a cut is said to be lacking, all else is found, whatever other true lines there are" (
  piece: Piece,
  place: u8,
  size: Few,
  restates_tempo: Bool,
  picks: List<u8>,
) {
  cut = history(piece, place, size, restates_tempo) else return
  same = picks.map(pick => cut.truth.same[Int(pick) % cut.truth.same.size])
  cut.expect_all_found(Statements { ..cut.truth, same })
}

test "once the bars either side of a cut are agreed, all else is found" (
  piece: Piece,
  place: u8,
  size: Few,
  restates_tempo: Bool,
  picks: List<u8>,
) {
  cut = history(piece, place, size, restates_tempo) else return
  Statements { same, only_first, .. } = cut.truth
  beside =
    same.filter(it => only_first.any(gap => gap.start == it.first.end or gap.end == it.first.start))
  cut.expect_all_found(Statements { same: beside + picks.map(pick => same[Int(pick) % same.size]) })
}
