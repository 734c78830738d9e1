// Aligns two editions of a made-up suite of dances in 3/4, which each begin with a pickup and have
// a name. Each player types the name where they like.
import ./agreed { Agreed, Statements }
import ./align { align }
import ./anchors { Stretch }
import ./concordance { Passage }
import ./helpers { quarters, timeline_of }

type Few = u8 where 1 <= it <= 3
type Upbeat = u8 where 1 <= it <= 2

type Layout = written_out | signs_divide_bars | signs_at_barlines
type NamePlace = before_sign | before_pickup | after_pickup | after_sign

// A bar stays divided if there's a name or a sign between its halves.
type Pickup = unnumbered | counted | short_bar | undivided

data Style { layout: Layout, name_place: NamePlace, pickup: Pickup }
data Dance { bars: Few, times: Few, styles: [Style; 2] }
type Dances = List<Dance> where 1 <= it.size <= 6
data Suite { has_introduction: Bool, upbeat: Upbeat, dances: Dances }

fn Dance.beats(self) -> Int { 3 * (Int(@bars) + 1) * @times }

// The beats that are played before a dance's pickup.
fn Suite.start_of(self, id: Int) -> Int {
  (if @has_introduction { 6 - Int(@upbeat) } else { 0 }) + @dances[..id].sum(dance => dance.beats())
}

// Signs at the barlines take in the next dance's pickup, so that has to be free.
fn Suite.layout(self, id: Int, next_id: Int?, edition: Int) -> Layout {
  wanted = @dances[id].styles[edition].layout
  next = next_id.map(it => @dances[it].styles[edition].layout)
  is_blocked = wanted is :signs_at_barlines and next is none | some(:signs_divide_bars)
  if @dances[id].times == 1 or is_blocked { :written_out } else { wanted }
}

// Types the dances whose ids are given, each with a name of its own.
fn Suite.text(self, edition: Int, ids: [Int]) -> Text {
  @named_text(edition, ids, (id, pass) => if pass == 0 { "\"Dance {id}\"" } else { "" })
}

// `name_of` gives what's typed for a dance on each time through that's written out.
fn Suite.named_text(self, edition: Int, ids: [Int], name_of: fn(Int, Int) -> Text) -> Text {
  (first_half, second_half) = ("bar {3 - @upbeat}/4", "pickup {@upbeat}/4")
  var words: List<Text> = ["time 3/4"], waiting_sign = ""
  if @has_introduction { words.push("bar {first_half}") }
  for nth, id in ids {
    Dance { bars, times, styles } = @dances[id]
    (style, layout) = (styles[edition], @layout(id, ids.get(nth + 1), edition))
    for pass in 0..(if layout is :written_out { times } else { 1 }) {
      name = name_of(id, pass)
      if style.name_place is :before_sign { words.push(name) }
      if layout is :signs_divide_bars { words.push("|:") }
      if style.name_place is :before_pickup { words.push(name) }
      words.push(match style.pickup {
        :unnumbered => second_half
        :counted => "{second_half} counted"
        :short_bar => "bar {@upbeat}/4"
        :undivided => "+{second_half}"
      })

      words.push(replace(edit waiting_sign, ""))
      if style.name_place is :after_pickup { words.push(name) }
      if layout is :signs_at_barlines { words.push("|:") }
      if style.name_place is :after_sign { words.push(name) }
      words.push("bars {bars} {first_half}")
    }

    if layout is :signs_divide_bars { words.push(":| x{times}") }
    if layout is :signs_at_barlines { waiting_sign = ":| x{times}" }
  }

  text = words.filter(word => not word.is_empty()).join(" ")
  text.replace("{first_half} +{second_half}", "bar").replace("+", "")
}

fn Suite.ids(self) -> List<Int> { List.filled_by(@dances.size, id => id) }

fn expect_passages(first: Str, second: Str, expected: [Passage]) {
  found = align(timeline_of(first), timeline_of(second)).passages
  if found != expected { panic("{found} for {first} / {second}") }
}

test "the same dances have no cut, whichever side of its pickup each name is on" (suite: Suite) {
  whole = quarters(0, suite.start_of(suite.dances.size))
  (first, second) = (suite.text(0, suite.ids()), suite.text(1, suite.ids()))
  expect_passages(first, second, [Passage { kind: :paired, first: whole, second: whole }])
}

// The opening upbeat has rules of its own, so a dance that's left out never opens the piece.
fn Suite.with_music_before(self, id: Int) -> Suite {
  Suite { ..self, has_introduction: @has_introduction or id == 0 }
}

fn Suite.texts_without(self, id: Int) -> (Text, Text) {
  (@text(0, @ids()), @text(1, @ids().filter(other => other != id)))
}

test "a dance that's left out is never paired, and nor is a pickup that's typed for it" (
  drawn: Suite,
  place: u8,
) {
  id = Int(place) % drawn.dances.size
  suite = drawn.with_music_before(id)
  hidden = if suite.dances[id].styles[0].pickup is :undivided { suite.upbeat } else { 0 }
  dance = quarters(suite.start_of(id) + hidden, suite.start_of(id + 1))
  (full, shortened) = suite.texts_without(id)
  for Passage { kind, first, .. } in align(timeline_of(full), timeline_of(shortened)).passages {
    if kind is :paired and first.start < dance.end and dance.start < first.end {
      panic("{first} is paired in {full} / {shortened}")
    }
  }
}

test "if a missing dance's pickup and the next one are typed, just that dance is missing" (
  drawn: Suite,
  place: u8,
  divides_next: Bool,
) {
  id = Int(place) % drawn.dances.size
  var dances: List<Dance> = drawn.dances
  dances[id].styles[0].pickup = :unnumbered
  if edit dances.get(id + 1) is some(next) {
    next.styles[if divides_next { 0 } else { 1 }].pickup = :unnumbered
  }

  suite = Suite { ..drawn, dances }.with_music_before(id)
  (start, end) = (suite.start_of(id), suite.start_of(id + 1))
  rest = suite.start_of(suite.dances.size) - end
  expected = [
    Passage { kind: :paired, first: quarters(0, start), second: quarters(0, start) },
    Passage { kind: :missing, first: quarters(start, end), second: quarters(start, start) },
    Passage {
      kind: :paired,
      first: quarters(end, end + rest),
      second: quarters(start, start + rest),
    },
  ]

  (full, shortened) = suite.texts_without(id)
  expect_passages(full, shortened, expected.filter(passage => passage.first.size() > 0))
}

// There are only two names. Each edition may retype one on any time through that it writes out.
data Naming { is_trio: Bool, is_retyped: [[Bool; 2]; 2] }

// README.md: a name inside the other's repeat has to be retyped. And if both write the repeat out,
// retyping it differently would be a difference in their landmarks.
fn Suite.retypes(self, edition: Int, id: Int, pass: Int, naming: Naming) -> Bool {
  place = @dances[id].styles[1 - edition].name_place
  match @layout(id, @ids().get(id + 1), 1 - edition) {
    :written_out => naming.is_retyped[0][pass - 1]
    :signs_divide_bars => place is not :before_sign or naming.is_retyped[edition][pass - 1]
    :signs_at_barlines => place is :after_sign or naming.is_retyped[edition][pass - 1]
  }
}

fn Suite.retyped_texts(self, namings: [Naming]) -> List<Text> {
  List.filled_by(2, edition => {
    @named_text(edition, @ids(), (id, pass) => {
      if pass > 0 and not @retypes(edition, id, pass, namings[id]) { return "" }
      if namings[id].is_trio { `"Trio"` } else { `"Minuet"` }
    })
  })
}

test "the same dances have no cut, though they share names that may be retyped" (
  suite: Suite,
  namings: [Naming; 6],
) {
  texts = suite.retyped_texts(namings)
  whole = quarters(0, suite.start_of(suite.dances.size))
  expect_passages(texts[0], texts[1], [Passage { kind: :paired, first: whole, second: whole }])
}

test "true lines make no cut in the dances, where only one part has a coda" (
  suite: Suite,
  namings: [Naming; 6],
  lines: List<(u8, Few)>,
) {
  texts = suite.retyped_texts(namings)
  end = suite.start_of(suite.dances.size)
  same = lines.map(((place, size)) => {
    start = Int(place) % end
    span = quarters(start, min(start + size, end))
    Stretch { first: span, second: span }
  })

  (full, short) = ("{texts[0]} \"Coda\" bars 2", "{texts[1]} \"Coda\"")
  found = align(timeline_of(full), timeline_of(short), Agreed(Statements { same })).passages
  if found[0] != (Passage { kind: :paired, first: quarters(0, end), second: quarters(0, end) }) {
    panic("{found} for {full} / {short}, given {same}")
  }
}

test "a dance that's said to be lacking is just what's missing, however it's typed" (
  drawn: Suite,
  place: u8,
) {
  id = Int(place) % drawn.dances.size
  suite = drawn.with_music_before(id)
  dance = quarters(suite.start_of(id), suite.start_of(id + 1))
  (full, shortened) = suite.texts_without(id)
  said = Agreed(Statements { only_first: [dance] })
  found = align(timeline_of(full), timeline_of(shortened), said).passages
  seam = quarters(suite.start_of(id), suite.start_of(id))
  if found.filter(it => it.kind is not :paired)
      != [Passage { kind: :missing, first: dance, second: seam }] {
    panic("{found} for {full} / {shortened}")
  }
}
