fn labels(text: Str) -> Text { parse(text, "").bars.map(bar => bar.label.text()).join(" ") }

fn refusal(text: Str) -> Text {
  _ = parse(text, "") catch e { return "{e.line}: {e.message}" }
  "accepted"
}

test "an opening pickup is bar 0 unless it's counted" {
  expect labels("time 3/4 pickup 1/4 bars 2") == "0 1 2"
  expect labels("time 3/4 pickup 1/4 counted bars 2") == "1 2 3"
  expect labels("time 3/4 number 0 bars 2") == "0 1"
}

test "the halves of a divided bar share a number unless the second is counted" {
  expect labels("time 3/4 bar bar 2/4 pickup 1/4 bar") == "1 2 2 3"
  expect labels("time 3/4 bar bar 2/4 pickup 1/4 counted bar") == "1 2 3 4"
}

test "a short bar is a pickup if it opens the piece or fills up a bar" {
  bars = parse("time 3/4 bar 1/4 bar 2/4 bar 1/4 bar 1/4", "").bars
  expect bars.map(bar => bar.is_pickup) == [true, false, true, false]
}

fn pickups(text: Str) -> List<Int> {
  parse("time 4/4 {text}", "").bars.filter(bar => bar.is_pickup).map(bar => bar.label.number)
}

test "a short bar fills up the bar that's played before it, and not another ending" {
  expect pickups("bar [1 bar 2/4 :| [2 bar 2/4 ] bar 2/4") == [4]
  expect pickups("bar bar 2/4 [1 bar 2/4 :| [2 bar 2/4 ] bar") == [3, 4]
  expect pickups("bar [1 bar 2/4 :| bar 2/4 :| bar 2/4") == [4]
  expect pickups("bar bar 3/4 :| bar 1/4") == [3]
}

test "no bar fills up a whole one, whatever their meters" {
  (before, meter, length) = (each(1..=12), each(1..=12), each(1..=12))
  expect pickups("time {before}/8 bar time {meter}/8 bar {length}/8") == []
}

test "a coda's short bar fills up the bar that the player leaves from" {
  expect pickups("bar to-coda bar 2/4 da-capo bar 2/4") == []
  expect pickups("bar bar 3/4 to-coda bar 1/4 bar da-capo bar 1/4") == [3, 5]
}

test "a long rest is unfolded into its bars" {
  bars = parse("time 4/4 bar rest 2 bar", "").bars
  expect bars.map(bar => bar.rest?.nth else 0) == [0, 1, 2, 0]
  expect bars[3].label.number == 4
}

test "a number that's used twice gets letters" {
  expect labels("time 2/4 bars 2 number 2 bars 2") == "1 2a 2b 3"
  expect labels("time 2/4 bar bar 1/4 number 1 pickup 1/4 bar") == "1a 2 0 1b"
  expect [letters(26), letters(27), letters(53)] == ["z", "aa", "ba"]
}

test "reads names, landmarks and comments" {
  part = parse("name \"Viola\" # bars 9\r\n\"Allegro #1\" time 2/2 bar#x\n\"End\"", "file")
  expect part.name == "Viola" and part.bars.size == 1
  expect part.bars[0].landmarks == ["Allegro #1"] and part.final_landmarks == ["End"]
  expect parse("time 2/2 bar", "file").name == "file"
}

test "a mistake is reported with its line" {
  expect refusal("") == "1: the part has no bars"
  expect refusal("\nbars 2") == "2: give a time signature first, as in 'time 4/4'"
  expect refusal("time 4") == "1: 'time' needs a fraction such as 3/4"
  expect refusal("time 4/4\n\nrest 0") == "3: 'rest' needs a number from 1 to 1,000,000"
  expect refusal("time 4/4 bar 8")
    == "1: 'bar' takes a length such as 2/4 (for several bars, write 'bars')"
  expect refusal("time 4/4 pickup 2/2") == "1: a pickup is shorter than a bar"
  expect refusal("time 4/4 number 0 pickup 1/4") == "1: a pickup to bar 0 has to be counted"
  expect refusal("Allegro") == "1: unknown word 'Allegro' (a landmark goes in double quotes)"
  expect refusal("\"Allegro") == "1: a quotation mark isn't closed"
  expect refusal("\" \"") == "1: a landmark needs a name"
  expect refusal(":| x1") == "1: a repeat is played at least twice, as in ':| x3'"
  expect refusal("[first") == "1: an ending begins like '[1' or '[1,2'"
  expect refusal("dal-segno") == "1: there's no 'segno' to go back to"
  expect refusal("time 4/4 fine bar da-capo") == "1: 'da-capo' has no bars to play again"
  expect refusal("name Viola") == "1: 'name' needs a name in double quotes"
}

table Direction | word: Str {
  segno         | "segno"
  fine          | "fine"
  to_coda       | "to-coda"
  da_capo       | "da-capo"
  dal_segno     | "dal-segno"
}

// Returns where the signs are that a jump could obey: the last one that's wanted, and any others
// with no jump between them and it.
fn choices(before: [Direction], wanted: [Direction]) -> List<Int> {
  var found = List<Int>()
  for at, sign in reverse before {
    if sign is :da_capo | :dal_segno and not found.is_empty() { break }
    if wanted.has(sign) { found.push(at) }
  }

  found
}

fn can_be_followed(sign: Direction, before: [Direction]) -> Bool {
  if sign is not :da_capo | :dal_segno { return true }
  starts: List<Int> = if sign is :da_capo { [-1] } else { choices(before, [:segno]) }
  ends = choices(before, [:fine, :to_coda])
  starts.size == 1 and ends.size <= 1 and ends.all(end => end > starts[0])
}

test "a jump is refused, with its line, unless it has just one place to start and to stop" {
  signs = List.filled_by(5, _ => each(Direction.all))
  text = "time 4/4 " + signs.map(sign => "bar {sign.word}").join("\n")
  fault = List.filled_by(5, at => can_be_followed(signs[at], signs[..at])).find(false)
  expect refusal(text).cut(':').0 == if fault is some(at) { "{at + 1}" } else { "accepted" }
}
