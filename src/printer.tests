// Prints two editions of a made-up piece, remembering where each bar went. It calls nothing of the
// program's.

// Each character of `endings` is a time through, with the printed ending that it takes, or '-'.
pub table Form  | endings: Str {
  once          | "-"
  repeated      | "--"
  thrice        | "---"
  with_endings  | "ab"
  first_only    | "a-"
  shared_ending | "aab"
  alternating   | "abac"
}

pub type Opening = unnumbered | counted | filled_up
pub type Few = u8 where 1 <= it <= 6
pub type Beats = u8 where 2 <= it <= 4
pub type Upbeat = u8 where it <= 3

// How one edition prints a section.
pub data Style {
  is_written_out: Bool,
  rests: Bool,
  endings_share_a_number: Bool = false,
  second_half: SecondHalf = :unnumbered,
}

// How the rest of a bar is typed, after the sign that divides it.
pub type SecondHalf = unnumbered | counted | short_bar

pub data Section {
  bars: Few,
  beats: Beats,
  form: Form,
  is_named: Bool,
  styles: [Style; 2],
  upbeat: Upbeat = 0,
}

// If a repeat begins with an upbeat, its signs divide bars. Returns that upbeat's beats, or 0.
pub fn Section.upbeat_beats(self) -> Int {
  if @form is :once { 0 } else { @upbeat % @beats }
}

// Whether this time through has one more bar after the section's `bars`. That's an ending, or else
// the bar that holds the next upbeat.
pub fn Section.has_last_bar(self, pass: Int) -> Bool {
  @form.endings[pass - 1] != '-' or (@upbeat_beats() > 0 and @form.endings[0] == '-')
}

pub type Sections = List<Section> where 1 <= it.size <= 6
pub data Piece { sections: Sections, openings: [Opening; 2]?, jump: Jump? = none }

// A da capo or a dal segno. `Piece.route` fits its numbers to the sections.
pub data Jump { segno: u8, fine: u8, sign: u8, styles: [JumpStyle; 2] }
pub type JumpStyle = signed | written_out | written_out_without_landmarks

// The player goes back before the section `sign`, and plays again from `segno` up to `fine`.
pub data Route { segno: Int, fine: Int, sign: Int }

pub fn Piece.route(self) -> Route {
  count = @sections.size
  jump = @jump else return Route { segno: count, fine: count, sign: count }
  segno = Int(jump.segno) % count
  fine = segno + 1 + Int(jump.fine) % (count - segno)
  Route { segno, fine, sign: fine + Int(jump.sign) % (count - fine + 1) }
}

fn Piece.jump_style(self, edition: Int) -> JumpStyle {
  if @jump is some(jump) { jump.styles[edition] } else { :written_out }
}

// A da capo leaves repeats out, so an edition that has its sign can't write them out.
pub fn Piece.style(self, id: Int, edition: Int) -> Style {
  route = @route()
  needs_signs = @jump_style(edition) is :signed and route.segno <= id < route.fine
  style = @sections[id].styles[edition]
  Style { ..style, is_written_out: style.is_written_out and not needs_signs }
}

// `places` has each bar of the music, by a name that's the same in both editions. It begins
// with its section's id, such as "2", or "2 again" after the jump. `tempos` says whose landmark the
// player passes at each id.
pub data Print {
  text: Text = "",
  next_number: Int = 1,
  places: Map<Text, Text> = Map(),
  tempos: Map<Text, Int> = Map(),
}

fn Print.type_bars(edit self, count: Int, style: Style) -> Int {
  @text.add(if style.rests { " rest {count}" } else { " bars {count}" })
  @next_number += count
  @next_number - count
}

fn Print.record(edit self, name: Str, bars: [Int], first_number: Int, suffix: Str) {
  for index, bar in bars { @places["{name}.{bar}"] = "{first_number + index}{suffix}" }
}

fn time_text(time: Int) -> Text { " ({["1st", "2nd", "3rd", "4th", "5th"][time - 1]} time)" }

// Types a whole bar, or its first half if a sign is to divide it. Returns its number.
fn Print.type_last_bar(edit self, section: Section, style: Style) -> Int {
  if section.upbeat_beats() == 0 or style.is_written_out { return @type_bars(1, style) }
  @text.add(" bar {section.beats - section.upbeat_beats()}/4")
  @next_number += 1
  @next_number - 1
}

// Types the second half of the bar that's called `first_half`, if it's divided. Returns the place
// where its upbeat begins.
fn Print.type_upbeat(edit self, section: Section, style: Style, first_half: Str) -> Text {
  size = section.upbeat_beats()
  beat = "beat {section.beats - size + 1}"
  if style.is_written_out { return "{first_half} {beat}" }
  @text.add(match style.second_half {
    :unnumbered => " pickup {size}/4"
    :counted => " pickup {size}/4 counted"
    :short_bar => " bar {size}/4"
  })

  if style.second_half is :unnumbered { return "{first_half} {beat}" }
  @next_number += 1
  "{@next_number - 1} {beat}"
}

// Each half of a divided bar gets its note on its first beat.
fn Section.downbeat(self, label: Str) -> Text {
  if @upbeat_beats() == 0 { label } else { "{label} beat 1" }
}

// A section that's written out begins with its time through `first_pass`.
fn Print.add_section(
  edit self,
  id: Str,
  section: Section,
  style: Style,
  bars: [Int],
  first_pass: Int = 1,
) {
  @text.add(" time {section.beats}/4")

  // A short bar would be a pickup if it opened the piece, so a whole one comes before it.
  var lead_in = ""
  if section.upbeat_beats() > 0 {
    @record("{id}.lead", [0], @type_bars(1, style), "")
    lead_in = "{@type_last_bar(section, style)}"
    @places["{id}.lead.1"] = section.downbeat(lead_in)
  }

  if section.form is :once or style.is_written_out {
    @add_written_out(id, section, style, bars, lead_in, first_pass)
  } else {
    @add_with_signs(id, section, style, bars, lead_in)
  }
}

fn Print.add_written_out(
  edit self,
  id: Str,
  section: Section,
  style: Style,
  bars: [Int],
  lead_in: Str,
  first_pass: Int,
) {
  has_upbeat = section.upbeat_beats() > 0
  if has_upbeat {
    @places["{id}.upbeat.{first_pass}"] = @type_upbeat(section, style, lead_in)
  }

  for pass in first_pass..=section.form.endings.size {
    @record("{id}.{pass}", bars, @type_bars(bars.size, style), "")
    if not section.has_last_bar(pass) { continue }
    label = "{@type_last_bar(section, style)}"
    @places["{id}.last.{pass}"] = section.downbeat(label)
    if has_upbeat {
      @places["{id}.upbeat.{pass + 1}"] = @type_upbeat(section, style, label)
    }
  }
}

fn Print.add_with_signs(
  edit self,
  id: Str,
  section: Section,
  style: Style,
  bars: [Int],
  lead_in: Str,
) {
  passes = section.form.endings.size
  has_upbeat = section.upbeat_beats() > 0
  @text.add(" |:")
  if has_upbeat {
    place = @type_upbeat(section, style, lead_in)
    for pass in 1..=passes { @places["{id}.upbeat.{pass}"] = place + time_text(pass) }
  }

  first_number = @type_bars(bars.size, style)
  for pass in 1..=passes { @record("{id}.{pass}", bars, first_number, time_text(pass)) }

  var last_label = ""
  if section.form.endings[0] != '-' {
    last_label = @add_endings(id, section, style)
  } else {
    if has_upbeat {
      last_label = "{@type_last_bar(section, style)}"
      for pass in 1..=passes {
        @places["{id}.last.{pass}"] = section.downbeat(last_label) + time_text(pass)
      }
    }

    @text.add(if passes == 2 { " :|" } else { " :| x{passes}" })
  }

  if has_upbeat and section.has_last_bar(passes) {
    @places["{id}.upbeat.{passes + 1}"] = @type_upbeat(section, style, last_label)
  }
}

// Returns what the last of them is called.
fn Print.add_endings(edit self, id: Str, section: Section, style: Style) -> Text {
  endings = section.form.endings.bytes
  printed = Set.of(endings.filter(ending => ending != '-')).keys()
  is_lettered = style.endings_share_a_number and printed.size > 1
  first_number = @next_number
  var label = ""
  for ending in printed {
    passes =
      List.filled_by(endings.size, index => index + 1).filter(pass => endings[pass - 1] == ending)
    @text.add(" [{passes.map(pass => "{pass}").join(",")}")
    if is_lettered {
      @text.add(" number {first_number}")
      @next_number = first_number
    }

    label = "{@type_last_bar(section, style)}" + if is_lettered { "{Char(ending)}" } else { "" }
    for pass in passes {
      @places["{id}.last.{pass}"] = section.downbeat(label) + time_text(pass)
    }

    @text.add(if passes.has(endings.size) { " ]" } else { " :|" })
  }

  label
}

// A jump plays a section's last time through once more, and types nothing.
fn Print.record_again(edit self, id: Int, section: Section, bars: [Int]) {
  last = section.form.endings.size
  names: List<Text> = ["lead.0", "lead.1", "upbeat.{last}", "last.{last}", "upbeat.{last + 1}"]
  for name in bars.map(bar => "{last}.{bar}") + names {
    place = @places.get("{id}.{name}") else continue
    if place.strip_suffix(time_text(last)) is some(bar) {
      @places["{id} again.{name}"] = bar + time_text(last + 1)
    } else {
      @places["{id}.{name}"] = place + time_text(1)
      @places["{id} again.{name}"] = place + time_text(2)
    }
  }
}

// The bars from `start` up to `end` of the whole piece, not counting endings or repetitions.
pub data Cut { start: Int = 0, end: Int = 0, restates_tempo: Bool = true }

pub fn kept_bars(piece: Piece, id: Int, cut: Cut) -> List<Int> {
  first = piece.sections[..id].sum(section => Int(section.bars))
  List
    .filled_by(piece.sections[id].bars, nth => first + nth)
    .filter(bar => not (cut.start <= bar < cut.end))
}

// A tempo whose first bars are cut is printed where the music resumes, if the cut restates it.
pub fn print(piece: Piece, edition: Int, cut: Cut = Cut {}) -> Print {
  var printed = Print {}
  if piece.openings is some(openings) {
    printed.text = "time {piece.sections[0].beats}/4 " + match openings[edition] {
      :unnumbered => "pickup 1/4"
      :counted => "pickup 1/4 counted"
      :filled_up => "bar"
    }

    if openings[edition] is not :unnumbered { printed.next_number = 2 }
  }

  route = piece.route()
  is_signed = piece.jump_style(edition) is :signed
  var tempo: Int? = none
  for id, section in piece.sections {
    if is_signed and id == route.segno and not piece.goes_to_top() { printed.text.add(" segno") }
    if section.is_named { tempo = id }
    kept = kept_bars(piece, id, cut)
    if not kept.is_empty() {
      if tempo.take() is some(named) {
        printed.text.add(" \"Tempo {named}\"")
        printed.tempos["{id}"] = named
      }

      printed.add_section("{id}", section, piece.style(id, edition), kept)
    }

    if not cut.restates_tempo { tempo = none }
    if is_signed and id + 1 == route.fine and route.fine < route.sign {
      printed.text.add(if route.sign == piece.sections.size { " fine" } else { " to-coda" })
    }

    if id + 1 == route.sign and piece.jump is not none {
      printed.add_jump(piece, edition, cut)
      tempo = none  // Other music has been played since, so it would mark a different place.
    }
  }

  printed
}

fn Piece.goes_to_top(self) -> Bool { @route().segno == 0 and @openings is none }

fn Print.add_jump(edit self, piece: Piece, edition: Int, cut: Cut) {
  jump_style = piece.jump_style(edition)
  var has_bars = false
  for id in piece.route().segno..piece.route().fine {
    (section, kept) = (piece.sections[id], kept_bars(piece, id, cut))
    if kept.is_empty() { continue }
    has_bars = true
    if @tempos.get("{id}") is some(named) and jump_style is not :written_out_without_landmarks {
      @tempos["{id} again"] = named
      if jump_style is :written_out { @text.add(" \"Tempo {named}\"") }
    }

    if jump_style is :signed {
      @record_again(id, section, kept)
    } else {
      style = Style { ..section.styles[edition], is_written_out: true }
      @add_section("{id} again", section, style, kept, first_pass: section.form.endings.size)
    }
  }

  if has_bars and jump_style is :signed {
    @text.add(if piece.goes_to_top() { " da-capo" } else { " dal-segno" })
  }
}
