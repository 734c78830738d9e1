import server/scenarios { CommandResult }
import ./helpers { quarter, timeline_of }
import ./main { refused, run_on, with_tool }
import ./oddities { Phrase, odd_part }
import ./places
import ./printer { Piece, print }
import ./typed_places { found_in, minuet }

fn music_of(text: Str, part_text: Str = minuet) -> Text {
  excerpt = parse(text) else return "malformed"
  found_in(part_text, part => excerpt.spans(part, 1))
}

test "picks bars and times through as a note does" {
  expect music_of("2") == "4..7 16..19"
  expect music_of(each("3-5 (2nd time)", "3 to 5 (2nd time)", "Bars 3 – 5, 2nd time")) == "19..28"
  expect music_of(each("4b", "4 (2nd time)")) == "22..25"
  expect music_of("4") == "say which bar 4 of A: 4a or 4b"
  expect music_of("7") == "A has no bar 7"
  expect music_of("5 (2nd time)") == "A doesn't play that a 2nd time"
}

test "its last beat runs to that beat's end, unless it says 'before'" {
  expect music_of("5 beat 2") == "26..27"
  expect music_of("5 beat 2+1/3") == "26+1/3..27"
  expect music_of("5 beats 1+1/2-2") == "25+1/2..27"
  expect music_of("5 beat 3 to 6") == "27..31"
  expect music_of(each("5 to 6 beat 2", "5 to 6 beat 2+1/2", "5 to 6 before beat 3")) == "25..30"
  expect music_of("5 beat 1 to before beat 2+1/2") == "25..26+1/2"
  expect music_of("1 beat 3 to 2 beat 1") == "3..5 15..17"
  expect music_of("2 beat 3", "time 3/4 bar bar 5/8") == "5..5+1/2"
}

test "beats pick a half of a divided bar" {
  divided = "time 3/4 |: pickup 1/4 bar bar 2/4 :|: pickup 1/4 bar :|"
  expect music_of("0 to 2 beat 2", divided) == "0..12"
  expect music_of("2 beat 3 to 3 (2nd time)", divided) == "16..20"
  expect music_of("2 beats 2-3 (1st time)", divided) == "5..6 12..13"
}

test "a time through may be given at both ends" {
  renumbered = "time 1/4 |: bar number 5 bar :|"
  expect music_of("1 (2nd time) to 5 (2nd time)", renumbered) == "2..4"
}

test "a beat that isn't there is refused" {
  expect music_of(each("0 beat 2", "0 beats 1-3", "0 beat 2 to 1")) == "bar 0 of A has no such beat"
  expect music_of(each("5 beat 4", "5 beats 3-4", "1 to 5 before beat 4+1/2", "5 beat 1000000"))
    == "bar 5 of A has no such beat"
}

test "a place that runs backwards is refused" {
  place = each("5-3", "6 beat 1 to 5 beat 2", "5 beats 3-2", "5 beat 2 to before beat 2")
  expect music_of(place) == "the range ends before it starts"
}

test "other forms are refused" {
  expect music_of(each("", "x", "to", "1 to", "to 1", "1-", "1-2 beat 1", "1 beats 2"))
    == "malformed"
  expect music_of(each("1 before beat 2", "1 before beat 2 to 3", "1 to 2 to 3")) == "malformed"
}

test "what the table prints for a passage is all that's played from its first beat to its last" {
  expect music_of(each("1 (1st time) to 3 (2nd time)", "Bars 1, 1st time to 3, 2nd time"))
    == "1..22"
  expect music_of("1 (1st time) to 6") == "1..31"
  expect music_of("0 beat 3 to 2 beat 1 (2nd time)") == "0..17"
  expect music_of("2 to 3", "time 1/4 bar fine bar da-capo bar") == "1..4"
}

test "a place that the table wouldn't print still picks bars as a note does, or is refused" {
  expect music_of("0 to 2 (2nd time)") == "0..1 13..19"
  expect music_of(each("2-3", "2 beat 1 to 3"), "time 1/4 bar fine bar da-capo bar") == "1..2 3..4"
  place = each(
    "3 (2nd time) to 1 (1st time)",
    "1 (1st time) to 3",
    "1 (1st time) to 6 (2nd time)",
    "4 (1st time) to 3 (2nd time)",
    "1 beat 1 (1st time) to 3 (2nd time)",
  )

  expect music_of(place).starts_with("'{place}' isn't a place")
}

test "whatever the table prints for one time through is read back" (
  phrases: List<Phrase>,
  from: u16,
  size: u16,
) {
  part = odd_part(phrases, "A")
  start = Int(from) % part.span().end
  rest = Span { start, end: part.span().end }
  limit = part
      .seams(rest, (before, bar) => {
        bar.printed != before.printed + 1 or bar.time != before.time
      })
      .first()
    else rest.end
  span = Span { start, end: start + 1 + Int(size) % (limit - start) }
  excerpt = parse(places.span_text(part, span)) else panic("it's malformed")
  expect excerpt.spans(part, 1) == [span]
}

// The passage may run through any number of repeats and jumps.
fn expect_read_back(part: Timeline, from: u16, size: u16, unit: Int) {
  units = part.span().end / unit
  if units == 0 { return }
  start = Int(from) % units
  span = Span { start: start * unit, end: (start + 1 + Int(size) % (units - start)) * unit }
  text = places.span_text(part, span)
  excerpt = parse(text) else panic("{text} is malformed")
  if excerpt.spans(part, 1) != [span] { panic("{text} is read as other music") }
}

test "whatever the table prints for a passage of an odd part means just that passage" (
  phrases: List<Phrase>,
  from: u16,
  size: u16,
) {
  expect_read_back(odd_part(phrases, "A"), from, size, each(1, quarter))
}

test "whatever the table prints for a passage of a made-up piece means just that passage" (
  piece: Piece,
  from: u16,
  size: u16,
) {
  expect_read_back(timeline_of(print(piece, 0).text), from, size, quarter)
}

// The repeat plays the second half of bar 2 a 2nd time, and only then does the jump play its first.
test "the table's places are read back, where the halves of a bar have one time through far apart" {
  typed =
    "time 2/4 pickup 1/4 segno bar bar 1/4 |: pickup 1/4 bars 2 bar 1/4 :| x3 pickup 1/4 dal-segno"
  expect music_of("3 (1st time) to 2 (2nd time)", typed) == "5..11"
  expect music_of("0 beat 2 to 2 (2nd time)", typed) == "0..11"
  expect music_of("2 (2nd time) to 3 (4th time)", typed) == "25..29"

  part = timeline_of(typed)
  for from in 0..33 {
    for size in 0..33 - from { expect_read_back(part, u16(from), u16(size), quarter) }
  }
}

test "a missing da capo that's copied from the table into an agreed file moves no note"
    with scenarios {
  first = `time 3/4 bars 4 |: bars 8 :| bars 4 fine |: bars 8 :| da-capo`
  second = `time 3/4 bars 4 |: bars 8 :| bars 4 |: bars 8 :|`
  list = "20: softer\n7: lean\n"
  agreed = "\"violin\" = \"cello\"\n1 (2nd time) to 16 (2nd time) = none\n"
  expected = """
    violin         cello                  Note
    20 (1st time)  20 (1st time)          softer
    20 (2nd time)  20 (2nd time)          softer
    7 (1st time)   7 (1st time)           lean
    7 (2nd time)   7 (2nd time)           lean
    7 (3rd time)   FLAGGED: not in cello  lean

    2 notes, 1 flagged.

    """
  with_tool(() => {
    expect run_on("notes violin cello - --agreed agreed", (first, second), list, agreed)
      == CommandResult { exit_code: 1, stdout: expected }
  })
}

test "an agreed place may start on a bar that's played once, or go back in the numbering"
    with scenarios {
  first = `time 3/4 bars 12 |: bars 8 :| bars 8 |: bars 8 :| bars 4`
  second = `time 3/4 bars 28`
  list = "14: lean\n24: softer\n30: echo\n34: broaden\n"
  agreed =
    "\"violin\" = \"cello\"\n9 to 20 (2nd time) = none\n33 (1st time) to 32 (2nd time) = none\n"
  expected = """
    violin         cello                  Note
    14 (1st time)  FLAGGED: not in cello  lean
    14 (2nd time)  FLAGGED: not in cello  lean
    24             12                     softer
    30 (1st time)  18                     echo
    30 (2nd time)  FLAGGED: not in cello  echo
    34 (1st time)  FLAGGED: not in cello  broaden
    34 (2nd time)  22                     broaden

    4 notes, 3 flagged.

    """
  with_tool(() => {
    expect run_on("notes violin cello - --agreed agreed", (first, second), list, agreed)
      == CommandResult { exit_code: 1, stdout: expected }
  })
}

test "an agreed place is refused if it starts on a beat that its bar doesn't have" with scenarios {
  parts = ("time 3/4 bars 16", "time 3/4 bars 12")
  agreed = """
    "violin" = "cello"
    4 beats 2-3 = 4 beats 2-3
    8 beat 4 to 12 = none

    """
  with_tool(() => {
    expect run_on("compare violin cello --agreed agreed", parts, agreed: agreed)
      == refused("agreed:3: bar 8 of violin has no such beat")
  })
}
