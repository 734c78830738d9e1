import ./helpers { cells_of, quarter, timeline_of }
import ./oddities { Phrase, odd_part, texts_of }
import ./reading

fn table_of(first: Str, second: Str, has_every_bar: Bool = false) -> Text {
  text(Editions(timeline_of(first, "A"), timeline_of(second, "B")), has_every_bar)
}

fn cuts_of(first: Str, second: Str) -> Text {
  table_of("time 4/4 {first}", "time 4/4 {second}").cut_text("\n\n").1 else panic("no blank line")
}

test "rows end at repeats, landmarks and rests" {
  expect table_of(`time 3/4 |: bars 4 :| "Trio" bars 4`, `time 3/4 bars 6 rest 4 bars 2`) == """
    A               B      Beats  Remarks
    1-4 (1st time)  1-4       12
    1-2 (2nd time)  5-6        6  repeat written out in B
    3-4 (2nd time)  7-8        6  repeat written out in B; B: bars 1-2 of the 4-bar rest
    5-6             9-10       6  Trio; B: bars 3-4 of the 4-bar rest
    7-8             11-12      6

    No cuts found.

    """
}

test "every bar can have a row, even where the barlines differ" {
  expect table_of("time 6/8 bar", "time 3/8 bars 2", has_every_bar: true) == """
    A            B  Beats  Remarks
    1 beats 1-3  1  1+1/2  barred differently
    1 beats 4-6  2  1+1/2  barred differently

    No cuts found.

    """
}

test "says how long each cut is, and where" {
  expect cuts_of(`bar "A" "B" bar`, `bar "A" bars 2 "B" bar`)
    == "Cut: A lacks 8 beats (2 bars) at B 2-3.\n  A goes on at 2.\n"
  expect cuts_of(`bar "End" bar 1/4`, `bar "End"`)
    == "Cut: B lacks 1 beat at A 2 beat 1.\n  B has ended by then.\n"
  expect cuts_of("bars 9", "bars 8")
    == "Cut: B lacks 4 beats (1 bar) somewhere in A 1-9.\n"
      + "  To narrow it down, give both parts a landmark in there.\n"
  expect cuts_of(`bar "X" bar "Y" bar`, `bar "Y" bar "X" bar`)
    == "Cut: A 1-3 is as long as B 1-3.\n  But their landmarks or barlines don't line up.\n"
}

test "points out a repeat that's as long as the cut" {
  expect cuts_of("|: bars 4 :| bars 8", "bars 12") == """
    Cut: B lacks 16 beats (4 bars) somewhere in A 1 (1st time) to 12.
      That's as long as the repeat of 1-4 (1st time).
      If B doesn't take it, give both parts a landmark just before it and just after.

    """
}

// Adds up one part's lengths in the printed table, in twelfths of a beat.
fn twelfths_in(table_text: Str, side: Int) -> Int {
  var total = 0
  for line in table_text.cut_text("\n\n").0.lines()[1..] {
    cells = cells_of(line)
    if cells[side] == "-" { continue }
    lengths = cells[2].split_text(" vs ").list()
    for term in lengths[min(side, lengths.size - 1)].split('+') {
      (top, bottom) = term.cut('/')
      total += 12 * (top.to_int() else panic("{line}"))
        / ((bottom else "1").to_int() else panic("{line}"))
    }
  }

  total
}

test "the table has every beat of any two parts" (
  a: List<Phrase>,
  b: List<Phrase>,
  has_every_bar: Bool,
) {
  editions = Editions(odd_part(a, "A"), odd_part(b, "B"))
  printed = text(editions, has_every_bar)
  expect twelfths_in(printed, 0) * quarter == 12 * editions.first.span().size()
  expect twelfths_in(printed, 1) * quarter == 12 * editions.second.span().size()
}

// Reads one part's column as its player would. Each row has to begin where the last one ended, and
// last as long as it says.
fn expect_whole_part(table_text: Str, side: Int, part: Timeline) {
  var reached = 0
  for line in table_text.cut_text("\n\n").0.lines()[1..] {
    cells = cells_of(line)
    if cells[side] == "-" { continue }
    lengths = cells[2].split_text(" vs ").list()
    end = reached + reading.amount(lengths[min(side, lengths.size - 1)], quarter)
    expect reading.find(part, cells[side]) == ([reached], [end])
    reached = end
  }

  expect reached == part.span().end
}

test "the printed places lead each player through their part, with no doubt about any" (
  a: List<Phrase>,
  b: List<Phrase>,
  has_every_bar: Bool,
) {
  editions = Editions(odd_part(a, "A"), odd_part(b, "B"))
  printed = text(editions, has_every_bar)
  expect_whole_part(printed, 0, editions.first)
  expect_whole_part(printed, 1, editions.second)
}

test "any span or moment of a part is printed so that it's found again" (
  phrases: List<Phrase>,
  from: u16,
  size: u16,
) {
  part = odd_part(phrases, "A")
  start = Int(from) % part.span().end
  end = start + 1 + Int(size) % (part.span().end - start)
  expect reading.find(part, span_text(part, Span { start, end })) == ([start], [end])
  expect reading.find(part, places.point_text(part, start)).0 == [start]
}

test "a short bar and any pickup after it never give one name to two moments" {
  bar = each("1/4", "2/4", "5/8")
  (meter, pickup) = (each("2/4", "3/4", "4/4", "6/8", "2/2"), each("1/8", "1/4", "3/8"))
  part = timeline_of("time {each("3/4", "6/8")} bar bar {bar} time {meter} pickup {pickup} bar")
  eighth = quarter / 2
  for start in 0..part.span().end by eighth {
    expect reading.find(part, places.point_text(part, start)).0 == [start]
    for end in start + eighth..=part.span().end by eighth {
      expect reading.find(part, span_text(part, Span { start, end })) == ([start], [end])
    }
  }
}

test "any part agrees with itself" (phrases: List<Phrase>) {
  concordance = Editions(odd_part(phrases, "A"), odd_part(phrases, "B")).concordance
  expect concordance.passages.map(passage => passage.kind) == [:paired]
}

test "two players get the same answer, whichever part comes first" (
  a: List<Phrase>,
  b: List<Phrase>,
) {
  there = Editions(odd_part(a, "A"), odd_part(b, "B")).concordance.passages
  back = Editions(odd_part(b, "B"), odd_part(a, "A")).concordance.passages
  expect there
    == back.map(passage => Passage { ..passage, first: passage.second, second: passage.first })
}

test "a missing coda is located, though the other part stops short of its last barline" {
  expect cuts_of(`bars 7 bar 3/4 "Coda" pickup 1/4 bars 4`, `bars 7 bar 3/4 "Coda"`)
    == "Cut: B lacks 17 beats at A 8 beat 4 to 12.\n  B has ended by then.\n"
}

test "a cut is only left unlocated where both parts have music" (a: List<Phrase>, b: List<Phrase>) {
  (our_end, their_end) = each(("bar", "bar"), ("bar", "bar 1/4"), ("bar 1/4", "bar 2/4"))
  texts = texts_of(a + b)
  (typed, coda) = (texts[..a.size].join(" "), texts[a.size..].join(" "))
  editions = Editions(
    timeline_of("time 3/4 bar {typed} time 3/4 {their_end} \"Coda\" {coda} time 3/4 {our_end}"),
    timeline_of("time 3/4 bar {typed} time 3/4 {their_end} \"Coda\""),
  )

  for Passage { kind, first, second } in editions.concordance.passages {
    expect (first.size() > 0 and second.size() > 0) == (kind is :paired | :unsure)
  }
}
