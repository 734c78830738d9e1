import random
import ./align { align, aligned }
import ./helpers { timeline_of }

table Filler | text: Str {
  stop       | "."
  space      | " "
  tab        | "\t"
  hard_space | "\u{a0}"
}

// One character of a name, as one player might type it.
data Typed { letter: u8, is_capital: Bool, fillers: List<Filler> }

fn Typed.plain(self) -> Char { "abpé12".char_list()[@letter % 6] }

fn Typed.text(self) -> Text {
  letter = if @is_capital { unicode.upper_char(@plain()) } else { @plain() }
  "{letter}{@fillers.map(filler => filler.text).join("")}"
}

test "two names are one landmark if just their capitals, spacing and full stops differ" (
  name: List<Typed>,
  other: List<Typed>,
) {
  (plain, other_plain) =
    (name.map(it => "{it.plain()}").join(""), other.map(it => "{it.plain()}").join(""))
  key = landmark_key(name.map(it => it.text()).join(""))
  expect key == landmark_key(plain)
  expect (key == landmark_key(other_plain)) == (plain == other_plain)
}

test "landmarks match whatever their capitals, spacing and full stops" {
  expect aligned(`bars 2 "Più  Rit." "più rit" bar`, `"PIÙ rit" bar`) == "1-2 ! - | 3 = 1"
}

test "a landmark with full stops matches one without them" {
  expect aligned(`bars 8 "G.P." bars 4`, `bars 4 "GP" bars 8`) == "1-8 ? 1-4 | 9-12 ? 5-12"
}

test "landmarks confine a cut, and nothing near it is guessed" {
  expect aligned(`bars 8 "A" bars 12 "B" bars 8`, `bars 8 "A" bars 8 "B" bars 8`)
    == "1-8 = 1-8 | 9-20 ? 9-16 | 21-28 = 17-24"
}

test "cuts that cancel each other out are still found" {
  expect aligned(`bars 8 "A" bars 4`, `bars 4 "A" bars 8`) == "1-8 ? 1-4 | 9-12 ? 5-12"
  expect aligned(`bar "A" bar "B" bar`, `bar "B" bar "A" bar`) == "1-3 ? 1-3"
}

test "a landmark isn't matched twice, whichever part comes first" {
  (short, long) = (`bar "X" "Y"`, `bars 2 "Y" "X" bar "Y"`)
  expect aligned(short, long) == "1 ? 1-2 | - ! 3" and aligned(long, short) == "1-2 ? 1 | 3 ! -"
}

test "two landmarks at one barline pin a cut down" {
  expect aligned(`bars 8 "A" "B" bars 8`, `bars 8 "A" bars 4 "B" bars 8`)
    == "1-8 = 1-8 | - ! 9-12 | 9-16 = 13-20"
}

test "two landmarks still pin a cut down if each shares its barline with another" {
  full = `bar "Episode" "Meno" bars 2 "Coda" "Allegro" bar`
  cut = each(`"Episode" "Meno" "Coda" "Allegro"`, `"Meno" "Episode" "Allegro" "Coda"`)
  expect aligned(full, "bar {cut} bar") == "1 = 1 | 2-3 ! - | 4 = 2"
}

test "a tempo and a key at one barline may be typed in either order" {
  expect aligned(
    `"Allegro" "D major" bars 8 "Adagio" "D minor" bars 4 "Allegro" "D minor" bars 8`,
    `"D major" "Allegro" bars 8 "D minor" "Adagio" bars 4 "D minor" "Allegro" bars 8`,
  ) == "1-20 = 1-20"
}

type Marking = tempo | key | dolce | solo

// A bar with landmarks. The second part may leave one of them out.
data Marked { markings: List<Marking>, is_repeated: Bool, is_one_left_out: Bool }

fn Marked.text(self, markings: [Marking]) -> Text {
  bar = markings.map(marking => "\"{marking.name}\" ").join("") + "bar"
  if @is_repeated { "|: {bar} :|" } else { bar }
}

test "the order of a barline's landmarks never makes a cut" (bars: List<Marked>, seed: u8) {
  var rng = random.new(seed), ours = "bar", theirs = "bar"
  for bar in bars {
    var markings = Set.of(bar.markings).keys()
    ours.add(" {bar.text(markings)}")
    rng.shuffle(edit markings)
    if bar.is_one_left_out { _ = markings.pop() }
    theirs.add(" {bar.text(markings)}")
  }

  concordance = align(timeline_of("time 4/4 {ours}"), timeline_of("time 4/4 {theirs}"))
  expect concordance.passages.map(passage => passage.kind) == [:paired]
}
