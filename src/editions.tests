// Prints two editions of a made-up piece, remembering where each bar went, and checks what the
// program makes of them. The printer here calls nothing of the program's.
import ./conversion
import ./helpers { timeline_of }
import ./notes

type Form = once | repeated | with_endings
type Opening = unnumbered | counted | filled_up
type Few = u8 where 1 <= it <= 6
type Beats = u8 where 2 <= it <= 4

// How one edition prints a section.
data Style { is_written_out: Bool, rests: Bool }

data Section { bars: Few, beats: Beats, form: Form, is_named: Bool, styles: [Style; 2] }
type Sections = List<Section> where 1 <= it.size <= 6
data Piece { sections: Sections, openings: [Opening; 2]? }

// `places` has each bar of the music, by a name that's the same in both editions.
data Print { text: Text = "", next_number: Int = 1, places: Map<Text, Text> = Map() }

fn Print.type_bars(edit self, count: Int, style: Style) -> Int {
  @text.add(if style.rests { " rest {count}" } else { " bars {count}" })
  @next_number += count
  @next_number - count
}

fn Print.record(edit self, name: Str, bars: [Int], first_number: Int, time: Str) {
  for index, bar in bars { @places["{name}.{bar}"] = "{first_number + index}{time}" }
}

fn Print.add_section(edit self, id: Int, section: Section, style: Style, bars: [Int]) {
  @text.add(" time {section.beats}/4")
  has_endings = section.form is :with_endings
  if section.form is :once or style.is_written_out {
    for pass in 1..=(if section.form is :once { 1 } else { 2 }) {
      @record("{id}.{pass}", bars, @type_bars(bars.size, style), "")
      if has_endings { @record("{id}.ending", [pass], @type_bars(1, style), "") }
    }

    return
  }

  @text.add(" |:")
  first_number = @type_bars(bars.size, style)
  for (pass, time) in [(1, " (1st time)"), (2, " (2nd time)")] {
    @record("{id}.{pass}", bars, first_number, time)
    if has_endings {
      @text.add(" [{pass}")
      @record("{id}.ending", [pass], @type_bars(1, style), time)
    }

    if pass == 1 { @text.add(" :|") } else if has_endings { @text.add(" ]") }
  }
}

// The bars from `start` up to `end` of the whole piece, not counting endings or repetitions.
data Cut { start: Int = 0, end: Int = 0, restates_tempo: Bool = true }

fn kept_bars(piece: Piece, id: Int, cut: Cut) -> List<Int> {
  first = piece.sections[..id].sum(section => Int(section.bars))
  List
    .filled_by(piece.sections[id].bars, nth => first + nth)
    .filter(bar => not (cut.start <= bar < cut.end))
}

// A tempo whose first bars are cut is printed where the music resumes, if the cut restates it.
fn print(piece: Piece, edition: Int, cut: Cut = Cut {}) -> Print {
  var printed = Print {}
  if piece.openings is some(openings) {
    printed.text = "time {piece.sections[0].beats}/4 " + match openings[edition] {
      :unnumbered => "pickup 1/4"
      :counted => "pickup 1/4 counted"
      :filled_up => "bar"
    }

    if openings[edition] is not :unnumbered { printed.next_number = 2 }
  }

  var tempo = ""
  for id, section in piece.sections {
    if section.is_named { tempo = " \"Tempo {id}\"" }
    kept = kept_bars(piece, id, cut)
    if kept.is_empty() {
      if not cut.restates_tempo { tempo = "" }
      continue
    }

    printed.text.add(replace(edit tempo, ""))
    printed.add_section(id, section, section.styles[edition], kept)
  }

  printed
}

// Converts a note on each bar of `from`. Returns the bars that were flagged, after checking that
// every other one went to its own place in `to`.
fn flagged_bars(from: Print, to: Print) -> List<Text> {
  list = from.places.map((name, place) => "{place}: {name}").join("\n")
  editions = Editions(timeline_of(from.text, "A"), timeline_of(to.text, "B"))
  lines = conversion.convert(editions, notes.parse(list)).text.lines().map(line => Text(line))
  var flagged = List<Text>(), seen = Set<Text>()
  for line in lines[1..lines.size - 2] {
    cells = line.split_text("  ").map(cell => cell.trim()).filter(cell => not cell.is_empty())
    (target, name) = (cells[1].cut(',').0, cells[2])
    _ = seen.add(name)
    if target.starts_with("FLAGGED") {
      flagged.push(name)
    } else {
      if target != (to.places.get(name) else "cut") {
        panic("{name} went to {target}: {from.text} / {to.text}")
      }
    }
  }

  expect seen == Set.of(from.places.keys())
  flagged
}

test "with no cut, every bar of either edition is found in the other" (piece: Piece) {
  (first, second) = (print(piece, 0), print(piece, 1))
  expect flagged_bars(first, second).is_empty() and flagged_bars(second, first).is_empty()
}

// Whether the two parts may be typed just as they would be for a likelier story, so that no program
// could tell. README.md lists both of these under what's assumed. Where a missing section's
// landmark does tell, the later tests take over.
fn has_a_likelier_story(piece: Piece, cut: Cut) -> Bool {
  var only_full_signs = false, only_cut_signs = false
  for id, section in piece.sections {
    if section.form is :once { continue }
    kept = kept_bars(piece, id, cut).size
    (full_signs, cut_signs) =
      (not section.styles[0].is_written_out, not section.styles[1].is_written_out and kept > 0)

    // Half of a repeat, written out, looks like all of it played once.
    ending = if section.form is :with_endings { 1 } else { 0 }
    if full_signs and not cut_signs and kept > 0 and 2 * (kept + ending) == section.bars + ending {
      return true
    }

    // If each part has signs for a repeat and the other doesn't, those look like the same repeat.
    if full_signs and not cut_signs { only_full_signs = true }
    if cut_signs and not full_signs { only_cut_signs = true }
  }

  only_full_signs and only_cut_signs
}

test "with a cut, no note is put on the wrong bar" (piece: Piece, place: u8, size: Few) {
  total = piece.sections.sum(section => Int(section.bars))
  if total <= size { return }
  start = Int(place) % (total - size + 1)
  cut = Cut { start, end: start + size }
  if has_a_likelier_story(piece, cut) { return }

  (full, shortened) = (print(piece, 0), print(piece, 1, cut))
  expect not flagged_bars(full, shortened).is_empty()
  _ = flagged_bars(shortened, full)
}

// Leaves whole sections out of the second edition. Notes on those have to be flagged, and every
// other note has to find its bar, in both directions.
fn expect_just_these_cut(piece: Piece, first: Int, end: Int) {
  cut = Cut {
    start: piece.sections[..first].sum(section => Int(section.bars)),
    end: piece.sections[..end].sum(section => Int(section.bars)),
  }

  (full, shortened) = (print(piece, 0), print(piece, 1, cut))
  left_out = full.places.keys().filter(name => not shortened.places.has(name))
  expect not left_out.is_empty() and flagged_bars(full, shortened) == left_out
  expect flagged_bars(shortened, full).is_empty()
}

test "a named section with repeat signs is flagged if it's left out, and nothing else is" (
  drawn: Piece,
  place: u8,
) {
  if drawn.sections.size == 1 { return }
  id = 1 + Int(place) % (drawn.sections.size - 1)
  var sections: List<Section> = drawn.sections
  sections[id].is_named = true
  sections[id].styles[0].is_written_out = false
  if sections[id].form is :once { sections[id].form = :repeated }

  // It takes another landmark, or the end of the piece, to show where the section ends.
  if edit sections.get(id + 1) is some(next) { next.is_named = true }
  expect_just_these_cut(Piece { ..drawn, sections }, id, id + 1)
}

test "a named section that both editions have is never cut, whichever writes out its repeat" (
  drawn: Piece,
  place: u8,
  count: Few,
) {
  if drawn.sections.size <= count { return }
  first = Int(place) % (drawn.sections.size - count + 1)
  sections = drawn.sections.map(section => Section { ..section, is_named: true })
  expect_just_these_cut(Piece { ..drawn, sections }, first, first + count)
}

test "a missing named section is flagged in any meter, even if the cut runs on past it" {
  (before, own, after) = (each(2..=4), each(2..=4), each(2..=4))

  // If both parts change meter where it begins, they're matched there. README.md has this limit.
  if own == after and own != before { return }

  signed = Style { is_written_out: false, rests: false }
  written_out = Style { ..signed, is_written_out: true }
  plain = Section { bars: 4, beats: u8(before), form: :once, is_named: false, styles: [signed; 2] }
  missing = Section {
    ..plain,
    beats: u8(own),
    form: each(Form.repeated, :with_endings),
    is_named: true,
  }

  next = Section {
    ..plain,
    beats: u8(after),
    form: each(Form.all),
    styles: [each(signed, written_out), each(signed, written_out)],
  }

  piece = Piece { sections: [plain, missing, next], openings: none }
  cut = Cut { start: 4, end: each(8, 9), restates_tempo: false }
  (full, shortened) = (print(piece, 0), print(piece, 1, cut))
  flagged = flagged_bars(full, shortened)
  expect full.places.keys().all(name => shortened.places.has(name) or flagged.has(name))
  _ = flagged_bars(shortened, full)
}
