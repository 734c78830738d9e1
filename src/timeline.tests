import ./helpers { timeline_of }

// Any row of these can be played. Each * is a bar.
table Phrase   | text: Str {
  plain        | "*"
  repeated     | "|: * :|"
  endings      | "* [1 * :| [2 * ]"
  first_only   | "* [1 * :|"
  alternating  | "* [1,3 * :| [2 * :| [4 * ]"
  da_capo      | "* da-capo"
  after_repeat | "* :| da-capo"
  after_ending | "* [1 * :| [2 * ] da-capo"
  dal_segno    | "segno * fine * dal-segno"
}

test "a landmark that's typed after a bar is passed as the player leaves that bar" (
  phrases: List<Phrase>,
) {
  pieces = "time 4/4 * {phrases.map(phrase => phrase.text).join(" ")}".split('*').list()
  var text = Text(pieces[0])
  for index, piece in pieces[1..] { text.add("bar \"after {index}\"{piece}") }

  played = timeline_of(text)
  var passed = Set<Size>()
  for index, bar in played.bars {
    next = if played.bars.get(index + 1) is some(after) {
      after.landmarks
    } else {
      played.final_landmarks
    }

    if next.has("after {bar.printed}") { passed.add(bar.printed) }
  }

  expect passed.size == pieces.size - 1
}
