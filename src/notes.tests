import ./typed_places { found_in, minuet }

fn note_on(line: Str, part_text: Str = minuet) -> Text {
  found_in(part_text, part => parse(line)[0].spans(part))
}

test "skips comments, and keeps a note's text and line" {
  [note] = parse("# Tuesday\n\n12: tune the C#: it's sharp\n") else panic("expected one note")
  expect note.text == "tune the C#: it's sharp" and note.line == 3
}

test "a place means every time through, unless it names one" {
  expect note_on("2: x") == "4..7 16..19"
  expect note_on(each("2 (2nd time): x", "Bar 2, 2nd time: x")) == "16..19"
  expect note_on("5 (1st time): x") == "25..28"
}

test "a range follows the playing order" {
  expect note_on("3-5: x") == "7..13 19..28"
  expect note_on(each("3-5 (2nd time): x", "bars 3 – 5 2nd time: x")) == "19..28"
}

test "a letter or a time through tells endings apart" {
  expect note_on(each("4b: x", "4 (2nd time): x")) == "22..25"
  expect note_on("4: x") == "say which bar 4 of A: 4a or 4b"
}

test "a beat is counted from the downbeat, even in a pickup" {
  expect note_on("5 beat 2+1/3: x") == "26+1/3"
  expect note_on("0 beat 3: x") == "0"
  expect note_on("1 beat 4: x", "time 6/8 bar") == "1+1/2"
}

test "each half of a divided bar has its own times through" {
  divided = "time 3/4 |: bar 3/4 bar 2/4 :|: pickup 1/4 bar :|"
  expect note_on("2 (1st time): x", divided) == "3..5 10..11"
  expect note_on("2 beat 3 (2nd time): x", divided) == "14"
}

test "an ending that's picked by its time through has both halves of its bar" {
  divided = "time 3/4 bar [1 bar 2/4 :| [2 number 2 bar 2/4 ] pickup 1/4 bar"
  expect note_on(each("2b (2nd time): x", "2 (2nd time): x"), divided) == "8..11"
  expect note_on("2 beat 3 (2nd time): x", divided) == "10"
}

test "a place that isn't in the part is refused" {
  expect note_on("7: x") == "A has no bar 7"
  expect note_on("5a: x") == "A has no bar 5a"
  expect note_on("5-3: x") == "the range ends before it starts"
  expect note_on(each("5 (2nd time): x", "4a (2nd time): x")) == "A doesn't play that a 2nd time"
  expect note_on("0 beat 1: x") == "bar 0 of A has no such beat"
  expect note_on("5 beat 4: x") == "bar 5 of A has no such beat"
}

test "a line that isn't a note is refused" {
  expect note_on("12 softer") == "a note is a place, a colon and its text"
  place = each("", "time", "x", "é", "1é", "1-", "1 2", "1 2st time", "1 beat 1+3/2", "1-2 beat 1")
  expect note_on("{place}: x")
    == "a place is like '12', '12-15', '12 beat 2+1/2' or '12 (2nd time)'"
}

test "a time through is counted bar by bar, even across a da capo" {
  minuet_and_trio = "time 1/4 |: bars 8 :| bars 8 fine bars 8 da-capo"
  expect note_on("7-10 (2nd time): x", minuet_and_trio) == "14..16 40..42"
  expect note_on("7-10 (3rd time): x", minuet_and_trio) == "38..40"
}
