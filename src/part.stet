// Reads a part as it's printed: its bars, their numbers, its landmarks and its repeat signs.
import ./fraction { Count, Fraction, max_number }
import ./mistake { Mistake }
import ./words { Word, Words }

pub type Part {
  pub name: Text,
  pub readonly bars: List<Bar>,
  pub readonly signs: List<Sign>,
  pub readonly final_landmarks: List<Text>,  // those after the last bar
}
  claim @bars.size > 0
  claim are_in_order(@signs, 0, @bars.size)

// Whether the signs are in printed order, and at the barlines from `first` to `last`.
pub spec fn are_in_order(signs: [Sign], first: Int, last: Int) -> Bool {
  every j in 0..signs.size {
    first <= signs[j].at <= last and every i in 0..j { signs[i].at <= signs[j].at }
  }
}

// A printed bar, or one half of a bar that a repeat sign divides.
pub data Bar {
  label: Label,
  meter: Fraction,
  length: Fraction,
  is_pickup: Bool = false,  // It holds the last beats of a bar, and not the first.
  rest: Rest? = none,
  landmarks: List<Text> = [],  // those at its start
  outer_landmarks: Size = 0,   // how many of them come before its '|:', and so aren't repeated
}

// If an edition uses a number more than once, `letter` tells the bars apart, as in 16a and 16b.
pub data Label { number: Int, letter: Text = "" }

// A bar's place in a rest of `size` bars.
pub data Rest { nth: Count, size: Count }

// It stands at the barline before the bar whose index is `at`.
pub data Sign {
  kind: SignKind,
  at: Size,
  line: Int,
  landmarks: List<Text>,  // those that are typed just before it
}

pub type SignKind =
  | open_repeat
  | close_repeat(times: Count?)
  | open_ending(passes: Passes)
  | close_ending
  | go_back(start: Size, end: Size)  // a da capo or a dal segno, with the bars that it plays again

// The times through that an ending is for.
pub type Passes = List<Count> where it.size > 0

pub fn Label.text(self) -> Text { "{@number}{@letter}" }

// Whether it begins on its downbeat, and leaves beats for a pickup to fill.
fn Bar.stops_short(self) -> Bool { not @is_pickup and @length.is_less_than(@meter) }

pub fn Sign.mistake(self, message: Str) -> Mistake { Mistake { line: @line, message } }

// A 'segno', 'fine' or 'to-coda'. It has a rival if it follows another with no jump between them.
data Target { at: Size, jumps_before: Int, has_rival: Bool }

type Reader {
  words: Words,
  name: Text,
  bars: List<Bar> = [],
  signs: List<Sign> = [],
  meter: Fraction? = none,
  next_number: Int = 1,
  segno: Target? = none,
  fine: Target? = none,
  jumps: Int = 0,
  leads_in: Size? = none,         // the bar that's played just before the next one
  leads_to_ending: Size? = none,  // the bar that's played just before the ending that's open
  landmarks: List<Text> = [],     // They wait here for the bar that they stand over.
  outer_landmarks: Size = 0,

  // If a repeat's last time through has no ending, the barline after its ':|' is reached from the
  // end of its body. This leaves out one that has a 'fine' before the ':|', inside the ending.
  body_ends: Map<Size, Size> = Map(),
}
  claim are_in_order(@signs, 0, @bars.size)

// `default_name` is for a part that doesn't name itself.
pub fn parse(text: Str, default_name: Str) -> Part {
  var reader = Reader { words: Words(text), name: default_name }
  while reader.words.next() is some(word) { reader.read(word) }

  if reader.bars.is_empty() { fail Mistake { line: 1, message: "the part has no bars" } }
  add_letters(edit reader.bars)
  Reader { name, bars, signs, landmarks, .. } = take reader
  Part { name, bars, signs, final_landmarks: landmarks }
}

fn Reader.read(edit self, word: Word) {
  if word.is_quoted {
    if word.text.is_empty() { fail word.mistake("a landmark needs a name") }
    @landmarks.push(word.text)
    return
  }

  match word.text[..] {
    "name" => @name = @read_name(word)
    "time" => @meter = @read_fraction(word)
    "number" => @next_number = @read_number(word)
    "bar" => @read_bar(word)
    "pickup" => @read_pickup(word)
    "bars" => for _ in 0..@read_count(word) { @add(word, @full_bar(word)) }
    "rest" => {
      size = @read_count(word)
      for nth in 1..=size {
        @add(word, Bar { ..@full_bar(word), rest: Rest { nth, size } })
      }
    }
    "|:" => @add_sign(word, :open_repeat)
    ":|" => @add_sign(word, :close_repeat(@read_times()))
    ":|:" => {
      @add_sign(word, :close_repeat(@read_times()))
      @add_sign(word, :open_repeat)
    }
    "segno" => @segno = @target_after(@segno)
    "fine" | "to-coda" => @fine = @target_after(@fine)
    "da-capo" => @go_back(word, 0)
    "dal-segno" => {
      segno = @segno else fail word.mistake("there's no 'segno' to go back to")
      if segno.has_rival {
        fail word.mistake("there's more than one 'segno' to go back to")
      }

      @go_back(word, segno.at)
    }
    "]" => @add_sign(word, :close_ending)
    text if text.starts_with("[") => @add_sign(word, :open_ending(read_passes(word)))
    else => fail word.mistake("unknown word '{word.text}' (a landmark goes in double quotes)")
  }
}

fn Reader.add_sign(edit self, word: Word, take kind: SignKind) {
  at = @bars.size

  // The player never goes straight on through these, so a landmark can't wait for the next bar.
  always_goes_back =
    kind is :go_back(_, _) or (kind is :close_repeat(_) and @leads_to_ending is not none)
  landmarks = if always_goes_back { replace(edit @landmarks, []) } else { copy @landmarks }

  match kind {
    :open_repeat => @outer_landmarks = @landmarks.size
    :open_ending(_) => {
      @leads_to_ending = @leads_in
      _ = @body_ends.swap_remove(at)
    }
    :close_repeat(_) => if @leads_to_ending.take() is some(last_of_body) {
      @leads_in = last_of_body
      if @fine?.at != at { @body_ends[at] = last_of_body + 1 }
    }
    :close_ending => @leads_to_ending = none
    :go_back(_, end) => @leads_in = end - 1
  }

  @signs.push(Sign { kind, at, line: word.line, landmarks })
}

fn Reader.target_after(self, earlier: Target?) -> Target {
  Target { at: @bars.size, jumps_before: @jumps, has_rival: earlier?.jumps_before == @jumps }
}

// A 'fine' is like a 'to-coda': the player leaves there, for whatever follows this sign.
fn Reader.go_back(edit self, word: Word, start: Size) {
  if @fine?.has_rival == true {
    fail word.mistake("'{word.text}' has more than one 'fine' or 'to-coda' to stop at")
  }

  barline = @fine?.at else @bars.size
  end = @body_ends.get(barline) else barline
  if end <= start { fail word.mistake("'{word.text}' has no bars to play again") }
  @add_sign(word, :go_back(start, end))
  @jumps += 1
}

fn Reader.read_times(edit self) -> Count? {
  word = try @words.next_if(text => text.starts_with("x"))
  if fraction.parse_count(word.text.trim_prefix("x")) is some(times) and times >= 2 { return times }
  fail word.mistake("a repeat is played at least twice, as in ':| x3'")
}

fn read_passes(word: Word) -> Passes {
  word.text.trim_prefix("[").split(',').map(pass => {
    fraction.parse_count(pass) else fail word.mistake("an ending begins like '[1' or '[1,2'")
  })
}

fn Reader.read_name(edit self, word: Word) -> Text {
  if @words.next() is some(name) and name.is_quoted and not name.text.is_empty() {
    return name.text
  }

  fail word.mistake("'name' needs a name in double quotes")
}

fn Reader.read_count(edit self, word: Word) -> Count {
  if @words.next() is some(next) and fraction.parse_count(next.text) is some(count) { return count }
  fail word.mistake("'{word.text}' needs a number from 1 to {max_number.with_commas()}")
}

fn Reader.read_number(edit self, word: Word) -> Int {
  if @words.next_if(text => text == "0") is not none { 0 } else { @read_count(word) }
}

fn Reader.read_fraction(edit self, word: Word) -> Fraction {
  if @words.next() is some(next) and fraction.parse(next.text) is some(value) { return value }
  fail word.mistake("'{word.text}' needs a fraction such as 3/4")
}

fn Reader.read_bar(edit self, word: Word) {
  var bar = @full_bar(word)
  if @words.next_if(text => text[0].is_digit()) is some(length) {
    bar.length = fraction.parse(length.text)
      else fail word.mistake("'bar' takes a length such as 2/4 (for several bars, write 'bars')")
  }

  // A short bar that opens the piece, or fills up the bar that's played before it, is a pickup with
  // a number. That needn't be the bar that's printed before it, as in a second ending.
  bar.is_pickup = match @leads_in {
    none => bar.length.is_less_than(bar.meter)
    some(index) => {
      before = @bars[index]
      before.stops_short() and bar.meter.is_sum_of(before.length, bar.length)
    }
  }

  @add(word, bar)
}

fn Reader.read_pickup(edit self, word: Word) {
  var bar = Bar { ..@full_bar(word), length: @read_fraction(word), is_pickup: true }
  if not bar.length.is_less_than(bar.meter) { fail word.mistake("a pickup is shorter than a bar") }

  // One that isn't counted belongs to the number before, which at the opening is 0.
  if @words.next_if(text => text == "counted") is none {
    if @next_number == 0 { fail word.mistake("a pickup to bar 0 has to be counted") }
    bar.label.number -= 1
  }

  @add(word, bar)
}

fn Reader.full_bar(self, word: Word) -> Bar {
  meter = @meter else fail word.mistake("give a time signature first, as in 'time 4/4'")
  Bar { label: Label { number: @next_number }, meter, length: meter }
}

fn Reader.add(edit self, word: Word, take bar: Bar) {
  if @bars.size >= max_number {
    fail word.mistake("the part has more than {max_number.with_commas()} bars")
  }

  @next_number = bar.label.number + 1
  @leads_in = @bars.size
  @bars.push(Bar {
    ..bar,
    landmarks: replace(edit @landmarks, []),
    outer_landmarks: replace(edit @outer_landmarks, 0),
  })
}

// Whether these are the two halves of one printed bar. They go by one name, so they have to count
// the same kind of beat, and have none in common.
fn is_divided(before: Bar, bar: Bar) -> Bool {
  bar.is_pickup
    and before.stops_short()
    and bar.label.number == before.label.number
    and bar.meter.bottom == before.meter.bottom
    and bar.meter.has_room_for(before.length, bar.length)
}

fn add_letters(edit bars: List<Bar>) {
  var uses = Map<Int, Int>(), nth_use = List<Int>()
  for index, bar in bars {
    edit count = uses.get_or_insert(bar.label.number, 0)
    if index == 0 or not is_divided(bars[index - 1], bar) { count += 1 }
    nth_use.push(count)
  }

  for index, edit bar in bars {
    if uses.get(bar.label.number) != 1 { bar.label.letter = letters(nth_use[index]) }
  }
}

// Counts a, b, … z, aa, ab and so on.
fn letters(nth: Int) -> Text {
  if nth == 0 { "" } else { "{letters((nth - 1) / 26)}{Char(u8(97 + (nth - 1) % 26))}" }
}
