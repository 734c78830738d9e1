// Prints two editions of a made-up piece, remembering where each bar went, and checks what the
// program makes of them. The printer here calls nothing of the program's.
import ./conversion
import ./helpers { timeline_of }
import ./notes

// Each character of `endings` is a time through, with the printed ending that it takes, or '-'.
table Form      | endings: Str {
  once          | "-"
  repeated      | "--"
  thrice        | "---"
  with_endings  | "ab"
  first_only    | "a-"
  shared_ending | "aab"
  alternating   | "abac"
}

type Opening = unnumbered | counted | filled_up
type Few = u8 where 1 <= it <= 6
type Beats = u8 where 2 <= it <= 4
type Upbeat = u8 where it <= 3

// How one edition prints a section.
data Style {
  is_written_out: Bool,
  rests: Bool,
  endings_share_a_number: Bool = false,
  second_half: SecondHalf = :unnumbered,
}

// How the rest of a bar is typed, after the sign that divides it.
type SecondHalf = unnumbered | counted | short_bar

data Section {
  bars: Few,
  beats: Beats,
  form: Form,
  is_named: Bool,
  styles: [Style; 2],
  upbeat: Upbeat = 0,
}

// If a repeat begins with an upbeat, its signs divide bars. Returns that upbeat's beats, or 0.
fn Section.upbeat_beats(self) -> Int {
  if @form is :once { 0 } else { @upbeat % @beats }
}

// Whether this time through has one more bar after the section's `bars`. That's an ending, or else
// the bar that holds the next upbeat.
fn Section.has_last_bar(self, pass: Int) -> Bool {
  @form.endings[pass - 1] != '-' or (@upbeat_beats() > 0 and @form.endings[0] == '-')
}

type Sections = List<Section> where 1 <= it.size <= 6
data Piece { sections: Sections, openings: [Opening; 2]?, jump: Jump? = none }

// A da capo or a dal segno. `Piece.route` fits its numbers to the sections.
data Jump { segno: u8, fine: u8, sign: u8, styles: [JumpStyle; 2] }
type JumpStyle = signed | written_out | written_out_without_landmarks

// The player goes back before the section `sign`, and plays again from `segno` up to `fine`.
data Route { segno: Int, fine: Int, sign: Int }

fn Piece.route(self) -> Route {
  count = @sections.size
  jump = @jump else return Route { segno: count, fine: count, sign: count }
  segno = Int(jump.segno) % count
  fine = segno + 1 + Int(jump.fine) % (count - segno)
  Route { segno, fine, sign: fine + Int(jump.sign) % (count - fine + 1) }
}

fn Piece.jump_style(self, edition: Int) -> JumpStyle {
  if @jump is some(jump) { jump.styles[edition] } else { :written_out }
}

// A da capo leaves repeats out, so an edition that has its sign can't write them out.
fn Piece.style(self, id: Int, edition: Int) -> Style {
  route = @route()
  needs_signs = @jump_style(edition) is :signed and route.segno <= id < route.fine
  style = @sections[id].styles[edition]
  Style { ..style, is_written_out: style.is_written_out and not needs_signs }
}

// `places` has each bar of the music, by a name that's the same in both editions. It begins
// with its section's id, such as "2", or "2 again" after the jump. `tempos` says whose landmark the
// player passes at each id.
data Print {
  text: Text = "",
  next_number: Int = 1,
  places: Map<Text, Text> = Map(),
  tempos: Map<Text, Int> = Map(),
}

fn Print.type_bars(edit self, count: Int, style: Style) -> Int {
  @text.add(if style.rests { " rest {count}" } else { " bars {count}" })
  @next_number += count
  @next_number - count
}

fn Print.record(edit self, name: Str, bars: [Int], first_number: Int, suffix: Str) {
  for index, bar in bars { @places["{name}.{bar}"] = "{first_number + index}{suffix}" }
}

fn time_text(time: Int) -> Text { " ({["1st", "2nd", "3rd", "4th", "5th"][time - 1]} time)" }

// Types a whole bar, or its first half if a sign is to divide it. Returns its number.
fn Print.type_last_bar(edit self, section: Section, style: Style) -> Int {
  if section.upbeat_beats() == 0 or style.is_written_out { return @type_bars(1, style) }
  @text.add(" bar {section.beats - section.upbeat_beats()}/4")
  @next_number += 1
  @next_number - 1
}

// Types the second half of the bar that's called `first_half`, if it's divided. Returns the place
// where its upbeat begins.
fn Print.type_upbeat(edit self, section: Section, style: Style, first_half: Str) -> Text {
  size = section.upbeat_beats()
  beat = "beat {section.beats - size + 1}"
  if style.is_written_out { return "{first_half} {beat}" }
  @text.add(match style.second_half {
    :unnumbered => " pickup {size}/4"
    :counted => " pickup {size}/4 counted"
    :short_bar => " bar {size}/4"
  })

  if style.second_half is :unnumbered { return "{first_half} {beat}" }
  @next_number += 1
  "{@next_number - 1} {beat}"
}

// Each half of a divided bar gets its note on its first beat.
fn Section.downbeat(self, label: Str) -> Text {
  if @upbeat_beats() == 0 { label } else { "{label} beat 1" }
}

// A section that's written out begins with its time through `first_pass`.
fn Print.add_section(
  edit self,
  id: Str,
  section: Section,
  style: Style,
  bars: [Int],
  first_pass: Int = 1,
) {
  @text.add(" time {section.beats}/4")

  // A short bar would be a pickup if it opened the piece, so a whole one comes before it.
  var lead_in = ""
  if section.upbeat_beats() > 0 {
    @record("{id}.lead", [0], @type_bars(1, style), "")
    lead_in = "{@type_last_bar(section, style)}"
    @places["{id}.lead.1"] = section.downbeat(lead_in)
  }

  if section.form is :once or style.is_written_out {
    @add_written_out(id, section, style, bars, lead_in, first_pass)
  } else {
    @add_with_signs(id, section, style, bars, lead_in)
  }
}

fn Print.add_written_out(
  edit self,
  id: Str,
  section: Section,
  style: Style,
  bars: [Int],
  lead_in: Str,
  first_pass: Int,
) {
  has_upbeat = section.upbeat_beats() > 0
  if has_upbeat {
    @places["{id}.upbeat.{first_pass}"] = @type_upbeat(section, style, lead_in)
  }

  for pass in first_pass..=section.form.endings.size {
    @record("{id}.{pass}", bars, @type_bars(bars.size, style), "")
    if not section.has_last_bar(pass) { continue }
    label = "{@type_last_bar(section, style)}"
    @places["{id}.last.{pass}"] = section.downbeat(label)
    if has_upbeat {
      @places["{id}.upbeat.{pass + 1}"] = @type_upbeat(section, style, label)
    }
  }
}

fn Print.add_with_signs(
  edit self,
  id: Str,
  section: Section,
  style: Style,
  bars: [Int],
  lead_in: Str,
) {
  passes = section.form.endings.size
  has_upbeat = section.upbeat_beats() > 0
  @text.add(" |:")
  if has_upbeat {
    place = @type_upbeat(section, style, lead_in)
    for pass in 1..=passes { @places["{id}.upbeat.{pass}"] = place + time_text(pass) }
  }

  first_number = @type_bars(bars.size, style)
  for pass in 1..=passes { @record("{id}.{pass}", bars, first_number, time_text(pass)) }

  var last_label = ""
  if section.form.endings[0] != '-' {
    last_label = @add_endings(id, section, style)
  } else {
    if has_upbeat {
      last_label = "{@type_last_bar(section, style)}"
      for pass in 1..=passes {
        @places["{id}.last.{pass}"] = section.downbeat(last_label) + time_text(pass)
      }
    }

    @text.add(if passes == 2 { " :|" } else { " :| x{passes}" })
  }

  if has_upbeat and section.has_last_bar(passes) {
    @places["{id}.upbeat.{passes + 1}"] = @type_upbeat(section, style, last_label)
  }
}

// Returns what the last of them is called.
fn Print.add_endings(edit self, id: Str, section: Section, style: Style) -> Text {
  endings = section.form.endings.bytes
  printed = Set.of(endings.filter(ending => ending != '-')).keys()
  is_lettered = style.endings_share_a_number and printed.size > 1
  first_number = @next_number
  var label = ""
  for ending in printed {
    passes =
      List.filled_by(endings.size, index => index + 1).filter(pass => endings[pass - 1] == ending)
    @text.add(" [{passes.map(pass => "{pass}").join(",")}")
    if is_lettered {
      @text.add(" number {first_number}")
      @next_number = first_number
    }

    label = "{@type_last_bar(section, style)}" + if is_lettered { "{Char(ending)}" } else { "" }
    for pass in passes {
      @places["{id}.last.{pass}"] = section.downbeat(label) + time_text(pass)
    }

    @text.add(if passes.has(endings.size) { " ]" } else { " :|" })
  }

  label
}

// A jump plays a section's last time through once more, and types nothing.
fn Print.record_again(edit self, id: Int, section: Section, bars: [Int]) {
  last = section.form.endings.size
  names: List<Text> = ["lead.0", "lead.1", "upbeat.{last}", "last.{last}", "upbeat.{last + 1}"]
  for name in bars.map(bar => "{last}.{bar}") + names {
    place = @places.get("{id}.{name}") else continue
    if place.strip_suffix(time_text(last)) is some(bar) {
      @places["{id} again.{name}"] = bar + time_text(last + 1)
    } else {
      @places["{id}.{name}"] = place + time_text(1)
      @places["{id} again.{name}"] = place + time_text(2)
    }
  }
}

// The bars from `start` up to `end` of the whole piece, not counting endings or repetitions.
data Cut { start: Int = 0, end: Int = 0, restates_tempo: Bool = true }

fn kept_bars(piece: Piece, id: Int, cut: Cut) -> List<Int> {
  first = piece.sections[..id].sum(section => Int(section.bars))
  List
    .filled_by(piece.sections[id].bars, nth => first + nth)
    .filter(bar => not (cut.start <= bar < cut.end))
}

// A tempo whose first bars are cut is printed where the music resumes, if the cut restates it.
fn print(piece: Piece, edition: Int, cut: Cut = Cut {}) -> Print {
  var printed = Print {}
  if piece.openings is some(openings) {
    printed.text = "time {piece.sections[0].beats}/4 " + match openings[edition] {
      :unnumbered => "pickup 1/4"
      :counted => "pickup 1/4 counted"
      :filled_up => "bar"
    }

    if openings[edition] is not :unnumbered { printed.next_number = 2 }
  }

  route = piece.route()
  is_signed = piece.jump_style(edition) is :signed
  var tempo: Int? = none
  for id, section in piece.sections {
    if is_signed and id == route.segno and not piece.goes_to_top() { printed.text.add(" segno") }
    if section.is_named { tempo = id }
    kept = kept_bars(piece, id, cut)
    if not kept.is_empty() {
      if tempo.take() is some(named) {
        printed.text.add(" \"Tempo {named}\"")
        printed.tempos["{id}"] = named
      }

      printed.add_section("{id}", section, piece.style(id, edition), kept)
    }

    if not cut.restates_tempo { tempo = none }
    if is_signed and id + 1 == route.fine and route.fine < route.sign {
      printed.text.add(if route.sign == piece.sections.size { " fine" } else { " to-coda" })
    }

    if id + 1 == route.sign and piece.jump is not none {
      printed.add_jump(piece, edition, cut)
      tempo = none  // Other music has been played since, so it would mark a different place.
    }
  }

  printed
}

fn Piece.goes_to_top(self) -> Bool { @route().segno == 0 and @openings is none }

fn Print.add_jump(edit self, piece: Piece, edition: Int, cut: Cut) {
  jump_style = piece.jump_style(edition)
  var has_bars = false
  for id in piece.route().segno..piece.route().fine {
    (section, kept) = (piece.sections[id], kept_bars(piece, id, cut))
    if kept.is_empty() { continue }
    has_bars = true
    if @tempos.get("{id}") is some(named) and jump_style is not :written_out_without_landmarks {
      @tempos["{id} again"] = named
      if jump_style is :written_out { @text.add(" \"Tempo {named}\"") }
    }

    if jump_style is :signed {
      @record_again(id, section, kept)
    } else {
      style = Style { ..section.styles[edition], is_written_out: true }
      @add_section("{id} again", section, style, kept, first_pass: section.form.endings.size)
    }
  }

  if has_bars and jump_style is :signed {
    @text.add(if piece.goes_to_top() { " da-capo" } else { " dal-segno" })
  }
}

// The bars whose notes were flagged, and those whose notes went to some other bar's place.
data Outcome { flagged: List<Text> = [], misplaced: List<Text> = [] }

// Converts a note on each bar of `from`, and checks that none is lost.
fn outcome_of(from: Print, to: Print) -> Outcome {
  list = from.places.map((name, place) => "{place}: {name}").join("\n")
  editions = Editions(timeline_of(from.text, "A"), timeline_of(to.text, "B"))
  lines = conversion.convert(editions, notes.parse(list)).text.lines().map(line => Text(line))
  var outcome = Outcome {}, seen = Set<Text>()
  for line in lines[1..lines.size - 2] {
    cells = line.split_text("  ").map(cell => cell.trim()).filter(cell => not cell.is_empty())
    (target, name) = (cells[1].cut(',').0, cells[2])
    _ = seen.add(name)
    if target.starts_with("FLAGGED") {
      outcome.flagged.push(name)
    } else if target != (to.places.get(name) else "cut") {
      outcome.misplaced.push(name)
    }
  }

  expect seen == Set.of(from.places.keys())
  outcome
}

// Returns the bars that were flagged, after checking that every other one went to its own place.
fn flagged_bars(from: Print, to: Print) -> List<Text> {
  outcome = outcome_of(from, to)
  if not outcome.misplaced.is_empty() {
    panic("{outcome.misplaced} went astray: {from.text} / {to.text}")
  }

  outcome.flagged
}

test "with no cut, every bar of either edition is found in the other" (piece: Piece) {
  (first, second) = (print(piece, 0), print(piece, 1))
  expect flagged_bars(first, second).is_empty() and flagged_bars(second, first).is_empty()
}

// One playing of a section. Each pair is for the full edition, and then the shortened one.
data Played {
  id: Text,
  section: Section,
  lengths: (Int, Int),  // in beats
  signs: (Bool, Bool),  // whether it has repeat signs that are followed
  landmark: Landmark?,  // if the full edition passes one here
}

// Whether the shortened edition never passes it, passes it as often, or else more or less often.
type Landmark = own | shared | uneven

fn Played.missing(self) -> Int { @lengths.0 - @lengths.1 }

fn landmark_at(id: Str, full: Print, shortened: Print) -> Landmark? {
  named = try full.tempos.get(id)
  times = shortened.tempos.values().count(other => other == named)
  if times == 0 { return :own }
  if times == full.tempos.values().count(other => other == named) { :shared } else { :uneven }
}

// Puts the sections in playing order, and divides them at the shared landmarks.
fn stretches(piece: Piece, cut: Cut) -> List<List<Played>> {
  (full, shortened) = (print(piece, 0), print(piece, 1, cut))
  Route { segno, fine, sign } = piece.route()
  legs = [(0, sign, false), (segno, fine, true), (sign, piece.sections.size, false)]
  var found: List<List<Played>> = [[]]
  for (start, end, is_again) in legs {
    for index in start..end {
      id = if is_again { "{index} again" } else { "{index}" }
      (section, kept) = (piece.sections[index], kept_bars(piece, index, cut).size)
      is_repeat = section.form is not :once and not is_again
      landmark = landmark_at(id, full, shortened)
      if landmark == :shared { found.push([]) }
      found[found.size - 1].push(Played {
        id,
        section,
        lengths: (section.length(section.bars, is_again), section.length(kept, is_again)),
        signs: (
          is_repeat and not piece.style(index, 0).is_written_out,
          is_repeat and not piece.style(index, 1).is_written_out and kept > 0,
        ),
        landmark,
      })
    }
  }

  found
}

// The beats that it plays, if so many of its bars are kept.
fn Section.length(self, kept: Int, is_again: Bool) -> Int {
  last = @form.endings.size
  var bars = if @upbeat_beats() > 0 { 2 } else { 0 }
  for pass in (if is_again { last } else { 1 })..=last {
    bars += kept + if @has_last_bar(pass) { 1 } else { 0 }
  }

  if kept == 0 { 0 } else { bars * @beats }
}

// Whether a stretch with a cut is typed just as it would be for a likelier story, so that no
// program could tell. A missing section is still looked for after the repeats have been matched.
fn has_a_likelier_story(stretch: [Played]) -> Bool {
  runs(stretch, may_match).any(run => has_other_repeats(run) or seems_untaken(run))
    or runs(stretch, (before, next) => {
      may_match(before, next) or before.signs == (true, true) or next.signs == (true, true)
    }).any(run => seems_to_lack_a_section(run))
}

fn may_match(before: Played, next: Played) -> Bool {
  before.section.beats != next.section.beats or next.landmark == :uneven
}

// Lists the runs of sections that have a cut, and whose ends the parts may be matched at.
fn runs(stretch: [Played], is_match: fn(Played, Played) -> Bool) -> List<List<Played>> {
  var matches: List<Int> = [0]
  for at in 1..stretch.size {
    if is_match(stretch[at - 1], stretch[at]) { matches.push(at) }
  }

  matches
    .flat_map(start => (matches + [stretch.size]).map(end => copy stretch[start..max(start, end)]))
    .filter(run => run.any(it => it.missing() > 0))
}

// README.md: "if both parts have equally many repeats, they're the same repeats", unless one begins
// at or after a landmark that only its part has.
fn has_other_repeats(run: [Played]) -> Bool {
  own_landmark = run[1..].find_where(it => it.landmark == :own)
  if own_landmark is some(at) and run[at + 1..].any(it => it.signs.0) { return false }
  run.count(it => it.signs.0) == run.count(it => it.signs.1)
    and run.any(it => it.signs.0 != it.signs.1)
}

// README.md: "a part that has a repeat's length just once plays it once, if there's nothing else in
// the stretch". Fewer bars, written out each time through, may be as long as fewer times through.
fn seems_untaken(run: [Played]) -> Bool {
  [Played { section, lengths: (full, kept), signs: (true, false), .. }] = run else return false
  var skipped = 0
  for pass in reverse 1..section.form.endings.size {
    skipped += Int(section.bars) + if section.has_last_bar(pass) { 1 } else { 0 }
    if kept > 0 and full - kept == skipped * section.beats { return true }
  }

  false
}

// README.md: "a section is the cut if it's just the missing length, and only one part has its
// landmark". A cut of other bars may happen to be that long.
fn seems_to_lack_a_section(run: [Played]) -> Bool {
  missing = run.sum(it => it.missing())
  for start, first in run {
    if first.landmark != :own { continue }
    for end in start + 1..=run.size {
      if end < run.size and run[end].landmark is none { continue }
      is_as_long = run[start..end].sum(it => it.lengths.0) == missing
      if is_as_long and run[start..end].any(it => it.lengths.1 > 0) { return true }
    }
  }

  false
}

// A landmark or a change of meter, and the index of the playing that it begins.
data Signpost { key: Text, index: Int }

fn signposts(piece: Piece, played: [Played], printed: Print) -> List<Signpost> {
  var meter: Beats? = if piece.openings is none { none } else { piece.sections[0].beats }
  var found = List<Signpost>()
  for index, Played { id, section, .. } in played {
    if not printed.places.any((name, _) => name.starts_with("{id}.")) { continue }
    if printed.tempos.get(id) is some(named) { found.push(Signpost { key: "{named}", index }) }
    if meter is some(before) and before != section.beats {
      found.push(Signpost { key: "{before} to {section.beats}", index })
    }

    meter = section.beats
  }

  found
}

// README.md: a signpost that one part passes more often "is matched where that needs the fewest
// cuts". A jump makes two cuts of one, so the lengths may happen to suit a wrong match better.
fn has_a_likelier_match(piece: Piece, played: [Played], full: Print, shortened: Print) -> Bool {
  if piece.jump is none { return false }
  (ours, theirs) = (signposts(piece, played, full), signposts(piece, played, shortened))
  leads = List.filled_by(played.size + 1, end => played[..end].sum(it => it.missing()))
  var wrong_leads = Map<(Int, Int), Int>()
  for our in ours {
    namesakes = theirs.filter(their => their.key == our.key)
    if namesakes.size == ours.count(other => other.key == our.key) { continue }
    for their in namesakes {
      lead =
        played[..our.index].sum(it => it.lengths.0) - played[..their.index].sum(it => it.lengths.1)
      if lead != leads[our.index] { wrong_leads[(our.index, their.index)] = lead }
    }
  }

  // Two matches with the same lead need no cut between them.
  all = leads + wrong_leads.values()
  wrong_leads.any((_, lead) => all.count(other => other == lead) > 1)
}

// A stretch with no cut has to be converted exactly. In one with a cut, a note may be flagged, but
// it can only go astray where README.md's assumptions say so.
fn expect_no_note_astray(piece: Piece, cut: Cut) {
  (full, shortened) = (print(piece, 0), print(piece, 1, cut))
  (there, back) = (outcome_of(full, shortened), outcome_of(shortened, full))
  expect not there.flagged.is_empty()
  all = stretches(piece, cut)
  if has_a_likelier_match(piece, all.flat_map(stretch => stretch), full, shortened) { return }
  for stretch in all {
    var wrong = there.misplaced + back.misplaced
    if stretch.all(it => it.missing() == 0) {
      wrong += there.flagged + back.flagged
    } else if has_a_likelier_story(stretch) {
      continue
    }

    wrong.retain(name => stretch.any(it => name.starts_with("{it.id}.")))
    if not wrong.is_empty() { panic("{wrong} went astray: {full.text} / {shortened.text}") }
  }
}

test "with a cut, no note is put on the wrong bar" (
  piece: Piece,
  place: u8,
  size: Few,
  restates_tempo: Bool,
) {
  total = piece.sections.sum(section => Int(section.bars))
  if total <= size { return }
  start = Int(place) % (total - size + 1)
  expect_no_note_astray(piece, Cut { start, end: start + size, restates_tempo })
}

test "each part may have signs for a different repeat, if a landmark lies between them" {
  signed = Style { is_written_out: false, rests: false }
  written_out = Style { ..signed, is_written_out: true }
  (ours, theirs) = each((signed, written_out), (written_out, signed))
  first = Section {
    bars: 4,
    beats: 4,
    form: each(Form.repeated, :with_endings),
    is_named: false,
    styles: [ours, theirs],
  }

  second = Section { ..first, bars: each(3, 4), is_named: true, styles: [theirs, ours] }
  start = each(0..6)
  piece = Piece { sections: [first, second], openings: none }
  cut = Cut { start, end: start + 1 }
  expect not stretches(piece, cut).any(stretch => has_a_likelier_story(stretch))
  expect_no_note_astray(piece, cut)
}

// A cut that's played again can only be located if its landmarks are passed again, and if there's
// one where the player lands, and where they go on afterward.
fn Piece.with_landmarks_after_jump(self) -> Piece {
  var jump = @jump else return self, sections: List<Section> = @sections
  for edit style in jump.styles {
    if style is :written_out_without_landmarks { style = :written_out }
  }

  sections[@route().segno].is_named = true
  if edit sections.get(@route().sign) is some(coda) { coda.is_named = true }
  Piece { ..self, sections, jump }
}

// Leaves whole sections out of the second edition. Notes on those have to be flagged, and every
// other note has to find its bar, in both directions.
fn expect_just_these_cut(drawn: Piece, first: Int, end: Int) {
  piece = drawn.with_landmarks_after_jump()
  cut = Cut {
    start: piece.sections[..first].sum(section => Int(section.bars)),
    end: piece.sections[..end].sum(section => Int(section.bars)),
  }

  (full, shortened) = (print(piece, 0), print(piece, 1, cut))
  left_out = full.places.keys().filter(name => not shortened.places.has(name))
  expect not left_out.is_empty() and flagged_bars(full, shortened) == left_out
  expect flagged_bars(shortened, full).is_empty()
}

test "a named section with repeat signs is flagged if it's left out, and nothing else is" (
  drawn: Piece,
  place: u8,
) {
  if drawn.sections.size == 1 { return }
  id = 1 + Int(place) % (drawn.sections.size - 1)
  var sections: List<Section> = drawn.sections
  sections[id].is_named = true
  sections[id].styles[0].is_written_out = false
  if sections[id].form is :once { sections[id].form = :repeated }

  // It takes another landmark, or the end of the piece, to show where the section ends.
  if edit sections.get(id + 1) is some(next) { next.is_named = true }
  expect_just_these_cut(Piece { ..drawn, sections }, id, id + 1)
}

test "a named section that both editions have is never cut, whichever writes out its repeat" (
  drawn: Piece,
  place: u8,
  count: Few,
) {
  if drawn.sections.size <= count { return }
  first = Int(place) % (drawn.sections.size - count + 1)
  sections = drawn.sections.map(section => Section { ..section, is_named: true })
  expect_just_these_cut(Piece { ..drawn, sections }, first, first + count)
}

test "a missing named section is flagged in any meter, even if the cut runs on past it" {
  (before, own, after) = (each(2..=4), each(2..=4), each(2..=4))

  // If both parts change meter where it begins, they're matched there. README.md has this limit.
  if own == after and own != before { return }

  signed = Style { is_written_out: false, rests: false }
  written_out = Style { ..signed, is_written_out: true }
  plain = Section { bars: 4, beats: u8(before), form: :once, is_named: false, styles: [signed; 2] }
  missing = Section {
    ..plain,
    beats: u8(own),
    form: each(Form.repeated, :with_endings),
    is_named: true,
  }

  next = Section {
    ..plain,
    beats: u8(after),
    form: each(Form.all),
    styles: [each(signed, written_out), each(signed, written_out)],
  }

  piece = Piece { sections: [plain, missing, next], openings: none }
  cut = Cut { start: 4, end: each(8, 9), restates_tempo: false }
  (full, shortened) = (print(piece, 0), print(piece, 1, cut))
  flagged = flagged_bars(full, shortened)
  expect full.places.keys().all(name => shortened.places.has(name) or flagged.has(name))
  _ = flagged_bars(shortened, full)
}
