// Draws odd parts, of the kind that no publisher would print.
import ./helpers { timeline_of }
import ./timeline { Timeline }

pub table Phrase | text: Str {
  bar            | "bar"
  bars           | "bars 3"
  rest           | "rest 2"
  short          | "bar 1/4"
  long           | "bar 5/4"
  pickup         | "pickup 1/4"
  triplet        | "pickup 1/12 counted"
  three_four     | "time 3/4 bar"
  two_four       | "time 2/4 bar"
  six_eight      | "time 6/8 bar"
  renumber       | "number 2"
  x              | "\"X\""
  y              | "\"Y\""
  go_back        | "bar :|"
  three_times    | "|: \"X\" bar :| x3"
  endings        | "bar [1 bar 2/4 :| [2 bar ]"
  fine           | "bar fine"
  da_capo        | "bar da-capo"
}

// A jump can't have two of 'fine', so only the last one before it is typed.
pub fn texts_of(phrases: [Phrase]) -> List<Str> {
  List.filled_by(phrases.size, at => {
    next_sign = phrases[at + 1..].first_where(phrase => phrase is :fine | :da_capo)
    if phrases[at] is :fine and next_sign is some(:fine) { "bar" } else { phrases[at].text }
  })
}

// Any row of these phrases is a part that can be played.
pub fn odd_part(phrases: [Phrase], name: Str) -> Timeline {
  typed = if phrases.any(phrase => phrase is not :x | :y | :renumber) { "" } else { "bar" }
  timeline_of("time 3/4 {texts_of(phrases).join(" ")} {typed}", name)
}
