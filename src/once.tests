// Checks --once against a slow model, which reads the lines that are printed without it.
import ./agreed { Agreed }
import ./conversion
import ./editions { Editions }
import ./helpers { cells_of, quarter, timeline_of }
import ./notes
import ./oddities { Phrase, odd_part }
import ./places
import ./printer { Cut, Few, Piece, print }
import ./reading
import ./rehearsals { Drawn, statements, step }
import ./timeline { Timeline }

data Line { source: Text, target: Text }

// A tick as it's printed: its bar, and how far into that it is.
type Spot = (Int, Int)

fn spot_at(part: Timeline, tick: Int) -> Spot {
  bar = part.bar_at(tick)
  (bar.printed, tick - bar.span.start)
}

// A line says that a spot is at some spot of the second part, or else it gives its flag.
data Saying { source: Spot, target: Spot?, flag: Text? }

fn Line.sayings(self, editions: Editions, is_beat: Bool) -> List<Saying> {
  (starts, ends) = reading.find(editions.first, @source)
  is_flagged = @target.starts_with("FLAGGED")
  target = if is_flagged { none } else { reading.find(editions.second, @target.cut(',').0).0[0] }
  List.filled_by(if is_beat { 1 } else { (ends[0] - starts[0]) / step }, nth => Saying {
    source: spot_at(editions.first, starts[0] + nth * step),
    target: target.map(start => spot_at(editions.second, start + nth * step)),
    flag: if is_flagged { @target } else { none },
  })
}

fn times_played(part: Timeline, spot: Spot) -> Int { part.bars.count(bar => bar.printed == spot.0) }

fn with_every_time(cell: Str) -> Text {
  (place, some(time)) = cell.cut('(') else return cell
  "{place}(every time){time.cut(')').1 else panic("'{cell}' isn't closed")}"
}

fn Line.every_time(self) -> Line {
  Line { source: with_every_time(@source), target: with_every_time(@target) }
}

// Joins the lines of one note.
fn model(editions: Editions, lines: [Line], is_beat: Bool) -> List<Line> {
  said = lines.flat_map(line => line.sayings(editions, is_beat)).group_by(saying => saying)
  var joined = List<Line>()
  for line in lines {
    is_true_every_time = line.sayings(editions, is_beat).all(saying => {
      times = said[saying].size
      times == times_played(editions.first, saying.source)
        and (saying.target.map(spot => times == times_played(editions.second, spot)) else true)
    })

    if is_true_every_time and lines.count(it => it.every_time() == line.every_time()) >= 2 {
      _ = joined.push_unique(line.every_time())
    } else {
      joined.push(line)
    }
  }

  joined
}

fn lines_in(output: Str) -> List<Line> {
  printed = output.lines()
  printed[1..printed.size - 2].map(line => {
    cells = cells_of(line)
    Line { source: cells[0], target: cells[1] }
  })
}

// Returns all of the part, a range of its bars, a beat, and that beat on just one time through.
fn places_in(part: Timeline, picks: [u8; 3]) -> List<Text> {
  bars = part.bars.sorted_by(bar => bar.printed)
  (a, b) = (Int(picks[0]) % bars.size, Int(picks[1]) % bars.size)
  beat = places.point_text(part, Int(picks[2]) * quarter % part.span().end)
  [
    "{bars[0].label.text()}-{bars[bars.size - 1].label.text()}",
    "{bars[min(a, b)].label.text()}-{bars[max(a, b)].label.text()}",
    beat.cut('(').0,
    beat,
  ]
}

// Each note is typed twice, and they all have the same text.
fn expect_as_modeled(editions: Editions, picks: [u8; 3]) {
  var list = "", expected = List<Line>()
  for place in places_in(editions.first, picks) {
    lines = lines_in(conversion.convert(editions, notes.parse("{place}: a")).text)
    joined = model(editions, lines, place.contains("beat"))
    list.add("{place}: a\n".repeat(2))
    expected.append(joined + joined)
  }

  plain = conversion.convert(editions, notes.parse(list))
  once = conversion.convert(editions, notes.parse(list), :every_time)
  expect lines_in(once.text) == expected
  expect once.text.lines().last() == plain.text.lines().last()
  expect once.is_flagged == plain.is_flagged
}

test "two editions of a piece are joined as modeled, with or without a cut" (
  piece: Piece,
  cut: (u8, Few)?,
  picks: [u8; 3],
) {
  total = piece.sections.sum(section => Int(section.bars))
  var lacking = Cut {}
  if cut is some((place, size)) and size < total {
    start = Int(place) % (total - size + 1)
    lacking = Cut { start, end: start + size }
  }

  full = timeline_of(print(piece, 0).text, "A")
  shortened = timeline_of(print(piece, 1, lacking).text, "B")
  expect_as_modeled(Editions(full, shortened), picks)
  expect_as_modeled(Editions(shortened, full), picks)
}

// The model scans a part for each tick of each line, so a long one would take minutes.
type Phrases = List<Phrase> where it.size <= 24

test "odd parts are joined as modeled, whatever is said about them" (
  opening: Phrases,
  ends: [Phrases; 2],
  lines: List<Drawn>,
  picks: [u8; 3],
) {
  (first, second) = (odd_part(opening + ends[0], "A"), odd_part(opening + ends[1], "B"))
  said = statements(lines, first, second, each(step, quarter))
  expect_as_modeled(Editions(first, second), picks)
  expect_as_modeled(Editions(first, second, Agreed(said)), picks)
}
