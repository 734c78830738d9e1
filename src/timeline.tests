import ./helpers { quarter, quarters, timeline_of }

// Any row of these can be played. Each * is a bar.
table Phrase   | text: Str {
  plain        | "*"
  repeated     | "|: * :|"
  endings      | "* [1 * :| [2 * ]"
  first_only   | "* [1 * :|"
  alternating  | "* [1,3 * :| [2 * :| [4 * ]"
  da_capo      | "* da-capo"
  after_repeat | "* :| da-capo"
  after_ending | "* [1 * :| [2 * ] da-capo"
  dal_segno    | "segno * fine * dal-segno"
}

test "a landmark that's typed after a bar is passed as the player leaves that bar" (
  phrases: List<Phrase>,
) {
  pieces = "time 4/4 * {phrases.map(phrase => phrase.text).join(" ")}".split('*').list()
  var text = Text(pieces[0])
  for index, piece in pieces[1..] { text.add("bar \"after {index}\"{piece}") }

  played = timeline_of(text)
  var passed = Set<Size>()
  for index, bar in played.bars {
    next = if played.bars.get(index + 1) is some(after) {
      after.landmarks
    } else {
      played.final_landmarks
    }

    if next.has("after {bar.printed}") { passed.add(bar.printed) }
  }

  expect passed.size == pieces.size - 1
}

fn without(text: Str, gaps: [(Int, Int)]) -> Timeline {
  spans = gaps.map(((start, end)) => quarters(start, end))
  timeline_of(text).without(Gaps(spans)) else panic("nothing is left")
}

test "what a gap leaves of a bar keeps its place in that bar" {
  rest = without("time 4/4 bars 3", [(1, 2), (3, 10)])
  expect rest.bars.map(bar => (bar.span, bar.offset / quarter, bar.is_pickup))
    == [(quarters(0, 1), 0, false), (quarters(1, 2), 2, false), (quarters(2, 4), 2, false)]
  expect timeline_of("time 4/4 bar").without(Gaps([quarters(0, 4)])) is none
}

test "a gap keeps just the landmarks at its start" {
  rest = without(`time 1/4 bar "A" bar "B" bar "C" bar "D" bar "E"`, [(1, 3), (4, 5)])
  expect rest.bars.map(bar => bar.landmarks.join(" ")) == ["", "A C"]
  expect rest.final_landmarks == ["D", "E"]
}

test "a repeat keeps the times through that are left, if there are still several" {
  expect without("time 1/4 |: bars 2 :| x3", [(0, 3)]).repeats
    == [Repeat { span: quarters(0, 3), bodies: [quarters(0, 1), quarters(1, 3)] }]

  once = without("time 1/4 |: bars 2 :|", [(0, 2)])
  expect once.repeats.is_empty() and once.bars.all(bar => not bar.is_heard_before)
}
