// Prints two editions of a made-up piece, remembering where each bar went, and checks what the
// program makes of them. The printer here calls nothing of the program's.
import ./conversion
import ./helpers { timeline_of }
import ./notes

// Each character of `endings` is a time through, with the printed ending that it takes, or '-'.
table Form      | endings: Str {
  once          | "-"
  repeated      | "--"
  thrice        | "---"
  with_endings  | "ab"
  first_only    | "a-"
  shared_ending | "aab"
  alternating   | "abac"
}

type Opening = unnumbered | counted | filled_up
type Few = u8 where 1 <= it <= 6
type Beats = u8 where 2 <= it <= 4
type Upbeat = u8 where it <= 3

// How one edition prints a section.
data Style {
  is_written_out: Bool,
  rests: Bool,
  endings_share_a_number: Bool = false,
  second_half: SecondHalf = :unnumbered,
}

// How the rest of a bar is typed, after the sign that divides it.
type SecondHalf = unnumbered | counted | short_bar

data Section {
  bars: Few,
  beats: Beats,
  form: Form,
  is_named: Bool,
  styles: [Style; 2],
  upbeat: Upbeat = 0,
}

// If a repeat begins with an upbeat, its signs divide bars. Returns that upbeat's beats, or 0.
fn Section.upbeat_beats(self) -> Int {
  if @form is :once { 0 } else { @upbeat % @beats }
}

// Whether this time through has one more bar after the section's `bars`. That's an ending, or else
// the bar that holds the next upbeat.
fn Section.has_last_bar(self, pass: Int) -> Bool {
  @form.endings[pass - 1] != '-' or (@upbeat_beats() > 0 and @form.endings[0] == '-')
}

type Sections = List<Section> where 1 <= it.size <= 6
data Piece { sections: Sections, openings: [Opening; 2]? }

// `places` has each bar of the music, by a name that's the same in both editions.
data Print { text: Text = "", next_number: Int = 1, places: Map<Text, Text> = Map() }

fn Print.type_bars(edit self, count: Int, style: Style) -> Int {
  @text.add(if style.rests { " rest {count}" } else { " bars {count}" })
  @next_number += count
  @next_number - count
}

fn Print.record(edit self, name: Str, bars: [Int], first_number: Int, suffix: Str) {
  for index, bar in bars { @places["{name}.{bar}"] = "{first_number + index}{suffix}" }
}

fn time_text(time: Int) -> Text { " ({["1st", "2nd", "3rd", "4th"][time - 1]} time)" }

// Types a whole bar, or its first half if a sign is to divide it. Returns its number.
fn Print.type_last_bar(edit self, section: Section, style: Style) -> Int {
  if section.upbeat_beats() == 0 or style.is_written_out { return @type_bars(1, style) }
  @text.add(" bar {section.beats - section.upbeat_beats()}/4")
  @next_number += 1
  @next_number - 1
}

// Types the second half of the bar that's called `first_half`, if it's divided. Returns the place
// where its upbeat begins.
fn Print.type_upbeat(edit self, section: Section, style: Style, first_half: Str) -> Text {
  size = section.upbeat_beats()
  beat = "beat {section.beats - size + 1}"
  if style.is_written_out { return "{first_half} {beat}" }
  @text.add(match style.second_half {
    :unnumbered => " pickup {size}/4"
    :counted => " pickup {size}/4 counted"
    :short_bar => " bar {size}/4"
  })

  if style.second_half is :unnumbered { return "{first_half} {beat}" }
  @next_number += 1
  "{@next_number - 1} {beat}"
}

// Each half of a divided bar gets its note on its first beat.
fn Section.downbeat(self, label: Str) -> Text {
  if @upbeat_beats() == 0 { label } else { "{label} beat 1" }
}

fn Print.add_section(edit self, id: Int, section: Section, style: Style, bars: [Int]) {
  @text.add(" time {section.beats}/4")

  // A short bar would be a pickup if it opened the piece, so a whole one comes before it.
  var lead_in = ""
  if section.upbeat_beats() > 0 {
    @record("{id}.lead", [0], @type_bars(1, style), "")
    lead_in = "{@type_last_bar(section, style)}"
    @places["{id}.lead.1"] = section.downbeat(lead_in)
  }

  if section.form is :once or style.is_written_out {
    @add_written_out(id, section, style, bars, lead_in)
  } else {
    @add_with_signs(id, section, style, bars, lead_in)
  }
}

fn Print.add_written_out(
  edit self,
  id: Int,
  section: Section,
  style: Style,
  bars: [Int],
  lead_in: Str,
) {
  has_upbeat = section.upbeat_beats() > 0
  if has_upbeat {
    @places["{id}.upbeat.1"] = @type_upbeat(section, style, lead_in)
  }

  for pass in 1..=section.form.endings.size {
    @record("{id}.{pass}", bars, @type_bars(bars.size, style), "")
    if not section.has_last_bar(pass) { continue }
    label = "{@type_last_bar(section, style)}"
    @places["{id}.last.{pass}"] = section.downbeat(label)
    if has_upbeat {
      @places["{id}.upbeat.{pass + 1}"] = @type_upbeat(section, style, label)
    }
  }
}

fn Print.add_with_signs(
  edit self,
  id: Int,
  section: Section,
  style: Style,
  bars: [Int],
  lead_in: Str,
) {
  passes = section.form.endings.size
  has_upbeat = section.upbeat_beats() > 0
  @text.add(" |:")
  if has_upbeat {
    place = @type_upbeat(section, style, lead_in)
    for pass in 1..=passes { @places["{id}.upbeat.{pass}"] = place + time_text(pass) }
  }

  first_number = @type_bars(bars.size, style)
  for pass in 1..=passes { @record("{id}.{pass}", bars, first_number, time_text(pass)) }

  var last_label = ""
  if section.form.endings[0] != '-' {
    last_label = @add_endings(id, section, style)
  } else {
    if has_upbeat {
      last_label = "{@type_last_bar(section, style)}"
      for pass in 1..=passes {
        @places["{id}.last.{pass}"] = section.downbeat(last_label) + time_text(pass)
      }
    }

    @text.add(if passes == 2 { " :|" } else { " :| x{passes}" })
  }

  if has_upbeat and section.has_last_bar(passes) {
    @places["{id}.upbeat.{passes + 1}"] = @type_upbeat(section, style, last_label)
  }
}

// Returns what the last of them is called.
fn Print.add_endings(edit self, id: Int, section: Section, style: Style) -> Text {
  endings = section.form.endings.bytes
  printed = Set.of(endings.filter(ending => ending != '-')).keys()
  is_lettered = style.endings_share_a_number and printed.size > 1
  first_number = @next_number
  var label = ""
  for ending in printed {
    passes =
      List.filled_by(endings.size, index => index + 1).filter(pass => endings[pass - 1] == ending)
    @text.add(" [{passes.map(pass => "{pass}").join(",")}")
    if is_lettered {
      @text.add(" number {first_number}")
      @next_number = first_number
    }

    label = "{@type_last_bar(section, style)}" + if is_lettered { "{Char(ending)}" } else { "" }
    for pass in passes {
      @places["{id}.last.{pass}"] = section.downbeat(label) + time_text(pass)
    }

    @text.add(if passes.has(endings.size) { " ]" } else { " :|" })
  }

  label
}

// The bars from `start` up to `end` of the whole piece, not counting endings or repetitions.
data Cut { start: Int = 0, end: Int = 0, restates_tempo: Bool = true }

fn kept_bars(piece: Piece, id: Int, cut: Cut) -> List<Int> {
  first = piece.sections[..id].sum(section => Int(section.bars))
  List
    .filled_by(piece.sections[id].bars, nth => first + nth)
    .filter(bar => not (cut.start <= bar < cut.end))
}

// A tempo whose first bars are cut is printed where the music resumes, if the cut restates it.
fn print(piece: Piece, edition: Int, cut: Cut = Cut {}) -> Print {
  var printed = Print {}
  if piece.openings is some(openings) {
    printed.text = "time {piece.sections[0].beats}/4 " + match openings[edition] {
      :unnumbered => "pickup 1/4"
      :counted => "pickup 1/4 counted"
      :filled_up => "bar"
    }

    if openings[edition] is not :unnumbered { printed.next_number = 2 }
  }

  var tempo = ""
  for id, section in piece.sections {
    if section.is_named { tempo = " \"Tempo {id}\"" }
    kept = kept_bars(piece, id, cut)
    if kept.is_empty() {
      if not cut.restates_tempo { tempo = "" }
      continue
    }

    printed.text.add(replace(edit tempo, ""))
    printed.add_section(id, section, section.styles[edition], kept)
  }

  printed
}

// The bars whose notes were flagged, and those whose notes went to some other bar's place.
data Outcome { flagged: List<Text> = [], misplaced: List<Text> = [] }

// Converts a note on each bar of `from`, and checks that none is lost.
fn outcome_of(from: Print, to: Print) -> Outcome {
  list = from.places.map((name, place) => "{place}: {name}").join("\n")
  editions = Editions(timeline_of(from.text, "A"), timeline_of(to.text, "B"))
  lines = conversion.convert(editions, notes.parse(list)).text.lines().map(line => Text(line))
  var outcome = Outcome {}, seen = Set<Text>()
  for line in lines[1..lines.size - 2] {
    cells = line.split_text("  ").map(cell => cell.trim()).filter(cell => not cell.is_empty())
    (target, name) = (cells[1].cut(',').0, cells[2])
    _ = seen.add(name)
    if target.starts_with("FLAGGED") {
      outcome.flagged.push(name)
    } else if target != (to.places.get(name) else "cut") {
      outcome.misplaced.push(name)
    }
  }

  expect seen == Set.of(from.places.keys())
  outcome
}

// Returns the bars that were flagged, after checking that every other one went to its own place.
fn flagged_bars(from: Print, to: Print) -> List<Text> {
  outcome = outcome_of(from, to)
  if not outcome.misplaced.is_empty() {
    panic("{outcome.misplaced} went astray: {from.text} / {to.text}")
  }

  outcome.flagged
}

test "with no cut, every bar of either edition is found in the other" (piece: Piece) {
  (first, second) = (print(piece, 0), print(piece, 1))
  expect flagged_bars(first, second).is_empty() and flagged_bars(second, first).is_empty()
}

// A section, with what the first edition and the shortened second one make of it.
data Shortened { id: Int, section: Section, kept: Int, signs: (Bool, Bool), has_own_landmark: Bool }

// Divides the piece at the landmarks that both editions print.
fn stretches(piece: Piece, cut: Cut) -> List<List<Shortened>> {
  shortened = print(piece, 1, cut)
  var found = List<List<Shortened>>()
  for id, section in piece.sections {
    is_shared = shortened.text.contains("\"Tempo {id}\"")
    if id == 0 or is_shared { found.push([]) }
    has_own_landmark = section.is_named and not is_shared
    kept = kept_bars(piece, id, cut).size
    signs = (section.has_signs(0), section.has_signs(1) and kept > 0)
    found[found.size - 1].push(Shortened { id, section, kept, signs, has_own_landmark })
  }

  found
}

fn Section.has_signs(self, edition: Int) -> Bool {
  @form is not :once and not @styles[edition].is_written_out
}

// The beats that it plays, if so many of its bars are kept.
fn Section.length(self, kept: Int) -> Int {
  var bars = if @upbeat_beats() > 0 { 2 } else { 0 }
  for pass in 1..=@form.endings.size {
    bars += kept + if @has_last_bar(pass) { 1 } else { 0 }
  }

  if kept == 0 { 0 } else { bars * @beats }
}

// Whether a stretch with a cut is typed just as it would be for a likelier story, so that no
// program could tell. The parts may be matched at any of its changes of meter too.
fn has_a_likelier_story(stretch: [Shortened]) -> Bool {
  var matches: List<Int> = [0]
  for at in 1..stretch.size {
    if stretch[at].section.beats != stretch[at - 1].section.beats { matches.push(at) }
  }

  matches.push(stretch.size)
  matches.any(start => matches.any(end => {
    run = stretch[start..max(start, end)]
    run.any(it => it.kept < it.section.bars)
      and (has_other_repeats(run) or seems_untaken(run) or seems_to_lack_a_section(run))
  }))
}

// README.md: "if both parts have equally many repeats, they're the same repeats", unless one begins
// at or after a landmark that only its part has.
fn has_other_repeats(run: [Shortened]) -> Bool {
  own_landmark = run[1..].find_where(it => it.has_own_landmark)
  if own_landmark is some(at) and run[at + 1..].any(it => it.signs.0) { return false }
  run.count(it => it.signs.0) == run.count(it => it.signs.1)
    and run.any(it => it.signs.0 != it.signs.1)
}

// README.md: "a part that has a repeat's length just once plays it once, if there's nothing else in
// the stretch". Fewer bars, written out each time through, may be as long as fewer times through.
fn seems_untaken(run: [Shortened]) -> Bool {
  [Shortened { section, kept, signs: (true, false), .. }] = run else return false
  missing = section.length(section.bars) - section.length(kept)
  var skipped = 0
  for pass in reverse 1..section.form.endings.size {
    skipped += Int(section.bars) + if section.has_last_bar(pass) { 1 } else { 0 }
    if kept > 0 and missing == skipped * section.beats { return true }
  }

  false
}

// README.md: "a section is the cut if it's just the missing length, and only one part has its
// landmark". A cut of other bars may happen to be that long.
fn seems_to_lack_a_section(run: [Shortened]) -> Bool {
  missing = run.sum(it => it.section.length(it.section.bars) - it.section.length(it.kept))
  for start, first in run {
    if not first.has_own_landmark { continue }
    for end in start + 1..=run.size {
      if run.get(end)?.has_own_landmark == false { continue }
      is_as_long = run[start..end].sum(it => it.section.length(it.section.bars)) == missing
      if is_as_long and run[start..end].any(it => it.kept > 0) { return true }
    }
  }

  false
}

// A stretch with no cut has to be converted exactly. In one with a cut, a note may be flagged, but
// it can only go astray where README.md's assumptions say so.
fn expect_no_note_astray(piece: Piece, cut: Cut) {
  (full, shortened) = (print(piece, 0), print(piece, 1, cut))
  (there, back) = (outcome_of(full, shortened), outcome_of(shortened, full))
  expect not there.flagged.is_empty()
  for stretch in stretches(piece, cut) {
    var wrong = there.misplaced + back.misplaced
    if stretch.all(it => it.kept == it.section.bars) {
      wrong += there.flagged + back.flagged
    } else if has_a_likelier_story(stretch) {
      continue
    }

    wrong.retain(name => stretch.any(it => name.starts_with("{it.id}.")))
    if not wrong.is_empty() { panic("{wrong} went astray: {full.text} / {shortened.text}") }
  }
}

test "with a cut, no note is put on the wrong bar" (
  piece: Piece,
  place: u8,
  size: Few,
  restates_tempo: Bool,
) {
  total = piece.sections.sum(section => Int(section.bars))
  if total <= size { return }
  start = Int(place) % (total - size + 1)
  expect_no_note_astray(piece, Cut { start, end: start + size, restates_tempo })
}

test "each part may have signs for a different repeat, if a landmark lies between them" {
  signed = Style { is_written_out: false, rests: false }
  written_out = Style { ..signed, is_written_out: true }
  (ours, theirs) = each((signed, written_out), (written_out, signed))
  first = Section {
    bars: 4,
    beats: 4,
    form: each(Form.repeated, :with_endings),
    is_named: false,
    styles: [ours, theirs],
  }

  second = Section { ..first, bars: each(3, 4), is_named: true, styles: [theirs, ours] }
  start = each(0..6)
  piece = Piece { sections: [first, second], openings: none }
  cut = Cut { start, end: start + 1 }
  expect not stretches(piece, cut).any(stretch => has_a_likelier_story(stretch))
  expect_no_note_astray(piece, cut)
}

// Leaves whole sections out of the second edition. Notes on those have to be flagged, and every
// other note has to find its bar, in both directions.
fn expect_just_these_cut(piece: Piece, first: Int, end: Int) {
  cut = Cut {
    start: piece.sections[..first].sum(section => Int(section.bars)),
    end: piece.sections[..end].sum(section => Int(section.bars)),
  }

  (full, shortened) = (print(piece, 0), print(piece, 1, cut))
  left_out = full.places.keys().filter(name => not shortened.places.has(name))
  expect not left_out.is_empty() and flagged_bars(full, shortened) == left_out
  expect flagged_bars(shortened, full).is_empty()
}

test "a named section with repeat signs is flagged if it's left out, and nothing else is" (
  drawn: Piece,
  place: u8,
) {
  if drawn.sections.size == 1 { return }
  id = 1 + Int(place) % (drawn.sections.size - 1)
  var sections: List<Section> = drawn.sections
  sections[id].is_named = true
  sections[id].styles[0].is_written_out = false
  if sections[id].form is :once { sections[id].form = :repeated }

  // It takes another landmark, or the end of the piece, to show where the section ends.
  if edit sections.get(id + 1) is some(next) { next.is_named = true }
  expect_just_these_cut(Piece { ..drawn, sections }, id, id + 1)
}

test "a named section that both editions have is never cut, whichever writes out its repeat" (
  drawn: Piece,
  place: u8,
  count: Few,
) {
  if drawn.sections.size <= count { return }
  first = Int(place) % (drawn.sections.size - count + 1)
  sections = drawn.sections.map(section => Section { ..section, is_named: true })
  expect_just_these_cut(Piece { ..drawn, sections }, first, first + count)
}

test "a missing named section is flagged in any meter, even if the cut runs on past it" {
  (before, own, after) = (each(2..=4), each(2..=4), each(2..=4))

  // If both parts change meter where it begins, they're matched there. README.md has this limit.
  if own == after and own != before { return }

  signed = Style { is_written_out: false, rests: false }
  written_out = Style { ..signed, is_written_out: true }
  plain = Section { bars: 4, beats: u8(before), form: :once, is_named: false, styles: [signed; 2] }
  missing = Section {
    ..plain,
    beats: u8(own),
    form: each(Form.repeated, :with_endings),
    is_named: true,
  }

  next = Section {
    ..plain,
    beats: u8(after),
    form: each(Form.all),
    styles: [each(signed, written_out), each(signed, written_out)],
  }

  piece = Piece { sections: [plain, missing, next], openings: none }
  cut = Cut { start: 4, end: each(8, 9), restates_tempo: false }
  (full, shortened) = (print(piece, 0), print(piece, 1, cut))
  flagged = flagged_bars(full, shortened)
  expect full.places.keys().all(name => shortened.places.has(name) or flagged.has(name))
  _ = flagged_bars(shortened, full)
}
