// Checks what the program makes of two editions of a made-up piece.
import ./conversion
import ./helpers { timeline_of }
import ./notes
import ./printer { Beats, Cut, Few, Form, Piece, Print, Route, Section, Style, kept_bars, print }

// The bars whose notes were flagged, and those whose notes went to some other bar's place.
data Outcome { flagged: List<Text> = [], misplaced: List<Text> = [] }

// Converts a note on each bar of `from`, and checks that none is lost.
fn outcome_of(from: Print, to: Print) -> Outcome {
  list = from.places.map((name, place) => "{place}: {name}").join("\n")
  editions = Editions(timeline_of(from.text, "A"), timeline_of(to.text, "B"))
  lines = conversion.convert(editions, notes.parse(list)).text.lines().map(line => Text(line))
  var outcome = Outcome {}, seen = Set<Text>()
  for line in lines[1..lines.size - 2] {
    cells = line.split_text("  ").map(cell => cell.trim()).filter(cell => not cell.is_empty())
    (target, name) = (cells[1].cut(',').0, cells[2])
    _ = seen.add(name)
    if target.starts_with("FLAGGED") {
      outcome.flagged.push(name)
    } else if target != (to.places.get(name) else "cut") {
      outcome.misplaced.push(name)
    }
  }

  expect seen == Set.of(from.places.keys())
  outcome
}

// Returns the bars that were flagged, after checking that every other one went to its own place.
fn flagged_bars(from: Print, to: Print) -> List<Text> {
  outcome = outcome_of(from, to)
  if not outcome.misplaced.is_empty() {
    panic("{outcome.misplaced} went astray: {from.text} / {to.text}")
  }

  outcome.flagged
}

test "with no cut, every bar of either edition is found in the other" (piece: Piece) {
  (first, second) = (print(piece, 0), print(piece, 1))
  expect flagged_bars(first, second).is_empty() and flagged_bars(second, first).is_empty()
}

// One playing of a section. Each pair is for the full edition, and then the shortened one.
data Played {
  id: Text,
  section: Section,
  lengths: (Int, Int),  // in beats
  signs: (Bool, Bool),  // whether it has repeat signs that are followed
  landmark: Landmark?,  // if the full edition passes one here
  last_note: Text,      // on the last of it that's kept, or else on the last of it
}

// Whether the shortened edition never passes it, passes it as often, or else more or less often.
type Landmark = own | shared | uneven

fn Played.missing(self) -> Int { @lengths.0 - @lengths.1 }

fn landmark_at(id: Str, full: Print, shortened: Print) -> Landmark? {
  named = try full.tempos.get(id)
  times = shortened.tempos.values().count(other => other == named)
  if times == 0 { return :own }
  if times == full.tempos.values().count(other => other == named) { :shared } else { :uneven }
}

// Puts the sections in playing order, and divides them at the shared landmarks.
fn stretches(piece: Piece, cut: Cut) -> List<List<Played>> {
  (full, shortened) = (print(piece, 0), print(piece, 1, cut))
  Route { segno, fine, sign } = piece.route()
  legs = [(0, sign, false), (segno, fine, true), (sign, piece.sections.size, false)]
  var found: List<List<Played>> = [[]]
  for (start, end, is_again) in legs {
    for index in start..end {
      id = if is_again { "{index} again" } else { "{index}" }
      (section, kept) = (piece.sections[index], kept_bars(piece, index, cut).size)
      is_repeat = section.form is not :once and not is_again
      landmark = landmark_at(id, full, shortened)
      if landmark == :shared { found.push([]) }
      found[found.size - 1].push(Played {
        id,
        section,
        lengths: (section.length(section.bars, is_again), section.length(kept, is_again)),
        signs: (
          is_repeat and not piece.style(index, 0).is_written_out,
          is_repeat and not piece.style(index, 1).is_written_out and kept > 0,
        ),
        landmark,
        last_note: "{id}.{section.last_note(kept_bars(piece, index, if kept > 0 { cut } else { Cut {} }))}",
      })
    }
  }

  found
}

fn Section.last_note(self, bars: [Int]) -> Text {
  last = @form.endings.size
  if not @has_last_bar(last) { return "{last}.{bars[bars.size - 1]}" }
  if @upbeat_beats() > 0 { "upbeat.{last + 1}" } else { "last.{last}" }
}

fn Played.ends_with_a_pickup(self) -> Bool { @last_note.contains("upbeat") }

// README.md: "A named section includes its pickup", which the printer counts as the end of the one
// before. Where whole sections are cut beside such a pickup, returns the notes on the last beats
// before the cut and in it. dances.tests says where those go.
fn beside_a_named_pickup(played: [Played], shortened: Print) -> List<Text> {
  var found = List<Text>()
  for start in 0..played.size {
    end = start + (played[start..].find_where(it => it.lengths.1 > 0) else (played.size - start))
    before = played[..start].last_items(1)
    if end == start or before.any(it => it.lengths.1 == 0) { continue }
    is_next_named = played.get(end) is some(next) and shortened.tempos.has(next.id)
    is_named = is_next_named or played[start].landmark is not none
    if (is_named and before.any(it => it.ends_with_a_pickup()))
        or (is_next_named and played[end - 1].ends_with_a_pickup()) {
      found += before.map(it => it.last_note) + [played[end - 1].last_note]
    }
  }

  found
}

// The beats that it plays, if so many of its bars are kept.
fn Section.length(self, kept: Int, is_again: Bool) -> Int {
  last = @form.endings.size
  var bars = if @upbeat_beats() > 0 { 2 } else { 0 }
  for pass in (if is_again { last } else { 1 })..=last {
    bars += kept + if @has_last_bar(pass) { 1 } else { 0 }
  }

  if kept == 0 { 0 } else { bars * @beats }
}

// Whether a stretch with a cut is typed just as it would be for a likelier story, so that no
// program could tell. A missing section is still looked for after the repeats have been matched.
fn has_a_likelier_story(stretch: [Played]) -> Bool {
  runs(stretch, may_match).any(run => has_other_repeats(run) or seems_untaken(run))
    or runs(stretch, (before, next) => {
      may_match(before, next) or before.signs == (true, true) or next.signs == (true, true)
    }).any(run => seems_to_lack_a_section(run))
}

fn may_match(before: Played, next: Played) -> Bool {
  before.section.beats != next.section.beats or next.landmark == :uneven
}

// Lists the runs of sections that have a cut, and whose ends the parts may be matched at.
fn runs(stretch: [Played], is_match: fn(Played, Played) -> Bool) -> List<List<Played>> {
  var matches: List<Int> = [0]
  for at in 1..stretch.size {
    if is_match(stretch[at - 1], stretch[at]) { matches.push(at) }
  }

  matches
    .flat_map(start => (matches + [stretch.size]).map(end => copy stretch[start..max(start, end)]))
    .filter(run => run.any(it => it.missing() > 0))
}

// README.md: "if both parts have equally many repeats, they're the same repeats", unless one begins
// at or after a landmark that only its part has.
fn has_other_repeats(run: [Played]) -> Bool {
  own_landmark = run[1..].find_where(it => it.landmark == :own)
  if own_landmark is some(at) and run[at + 1..].any(it => it.signs.0) { return false }
  run.count(it => it.signs.0) == run.count(it => it.signs.1)
    and run.any(it => it.signs.0 != it.signs.1)
}

// README.md: "a part that has a repeat's length just once plays it once, if there's nothing else in
// the stretch". Fewer bars, written out each time through, may be as long as fewer times through.
fn seems_untaken(run: [Played]) -> Bool {
  [Played { section, lengths: (full, kept), signs: (true, false), .. }] = run else return false
  var skipped = 0
  for pass in reverse 1..section.form.endings.size {
    skipped += Int(section.bars) + if section.has_last_bar(pass) { 1 } else { 0 }
    if kept > 0 and full - kept == skipped * section.beats { return true }
  }

  false
}

// README.md: "a section is the cut if it's just the missing length, and only one part has its
// landmark". A cut of other bars may happen to be that long.
fn seems_to_lack_a_section(run: [Played]) -> Bool {
  missing = run.sum(it => it.missing())
  for start, first in run {
    if first.landmark != :own { continue }
    for end in start + 1..=run.size {
      if end < run.size and run[end].landmark is none { continue }
      is_as_long = run[start..end].sum(it => it.lengths.0) == missing
      if is_as_long and run[start..end].any(it => it.lengths.1 > 0) { return true }
    }
  }

  false
}

// A landmark or a change of meter, and the index of the playing that it begins.
data Signpost { key: Text, index: Int }

fn signposts(piece: Piece, played: [Played], printed: Print) -> List<Signpost> {
  var meter: Beats? = if piece.openings is none { none } else { piece.sections[0].beats }
  var found = List<Signpost>()
  for index, Played { id, section, .. } in played {
    if not printed.places.any((name, _) => name.starts_with("{id}.")) { continue }
    if printed.tempos.get(id) is some(named) { found.push(Signpost { key: "{named}", index }) }
    if meter is some(before) and before != section.beats {
      found.push(Signpost { key: "{before} to {section.beats}", index })
    }

    meter = section.beats
  }

  found
}

// README.md: a signpost that one part passes more often "is matched where that needs the fewest
// cuts". A jump makes two cuts of one, so the lengths may happen to suit a wrong match better.
fn has_a_likelier_match(piece: Piece, played: [Played], full: Print, shortened: Print) -> Bool {
  if piece.jump is none { return false }
  (ours, theirs) = (signposts(piece, played, full), signposts(piece, played, shortened))
  leads = List.filled_by(played.size + 1, end => played[..end].sum(it => it.missing()))
  var wrong_leads = Map<(Int, Int), Int>()
  for our in ours {
    namesakes = theirs.filter(their => their.key == our.key)
    if namesakes.size == ours.count(other => other.key == our.key) { continue }
    for their in namesakes {
      lead =
        played[..our.index].sum(it => it.lengths.0) - played[..their.index].sum(it => it.lengths.1)
      if lead != leads[our.index] { wrong_leads[(our.index, their.index)] = lead }
    }
  }

  // Two matches with the same lead need no cut between them.
  all = leads + wrong_leads.values()
  wrong_leads.any((_, lead) => all.count(other => other == lead) > 1)
}

// A stretch with no cut has to be converted exactly. In one with a cut, a note may be flagged, but
// it can only go astray where README.md's assumptions say so.
fn expect_no_note_astray(piece: Piece, cut: Cut) {
  (full, shortened) = (print(piece, 0), print(piece, 1, cut))
  (there, back) = (outcome_of(full, shortened), outcome_of(shortened, full))
  expect not there.flagged.is_empty()
  all = stretches(piece, cut)
  played = all.flat_map(stretch => stretch)
  if has_a_likelier_match(piece, played, full, shortened) { return }
  at_seams = beside_a_named_pickup(played, shortened)
  for index, stretch in all {
    var wrong = there.misplaced + back.misplaced
    if stretch.all(it => it.missing() == 0) {
      // The pickup to a stretch with a cut may be flagged along with it.
      is_next_cut = all.get(index + 1)?.any(it => it.missing() > 0) == true
      pickups = stretch.last_items(1).filter(it => is_next_cut and it.ends_with_a_pickup())
      wrong += (there.flagged + back.flagged).filter(
        name => pickups.all(it => it.last_note != name)
      )
    } else if has_a_likelier_story(stretch) {
      continue
    }

    wrong.retain(name => not at_seams.has(name) and stretch.any(it => name.starts_with("{it.id}.")))
    if not wrong.is_empty() { panic("{wrong} went astray: {full.text} / {shortened.text}") }
  }
}

test "with a cut, no note is put on the wrong bar" (
  piece: Piece,
  place: u8,
  size: Few,
  restates_tempo: Bool,
) {
  total = piece.sections.sum(section => Int(section.bars))
  if total <= size { return }
  start = Int(place) % (total - size + 1)
  expect_no_note_astray(piece, Cut { start, end: start + size, restates_tempo })
}

test "each part may have signs for a different repeat, if a landmark lies between them" {
  signed = Style { is_written_out: false, rests: false }
  written_out = Style { ..signed, is_written_out: true }
  (ours, theirs) = each((signed, written_out), (written_out, signed))
  first = Section {
    bars: 4,
    beats: 4,
    form: each(Form.repeated, :with_endings),
    is_named: false,
    styles: [ours, theirs],
  }

  second = Section { ..first, bars: each(3, 4), is_named: true, styles: [theirs, ours] }
  start = each(0..6)
  piece = Piece { sections: [first, second], openings: none }
  cut = Cut { start, end: start + 1 }
  expect not stretches(piece, cut).any(stretch => has_a_likelier_story(stretch))
  expect_no_note_astray(piece, cut)
}

// A cut that's played again can only be located if its landmarks are passed again, and if there's
// one where the player lands, and where they go on afterward.
fn Piece.with_landmarks_after_jump(self) -> Piece {
  var jump = @jump else return self, sections: List<Section> = @sections
  for edit style in jump.styles {
    if style is :written_out_without_landmarks { style = :written_out }
  }

  sections[@route().segno].is_named = true
  if edit sections.get(@route().sign) is some(coda) { coda.is_named = true }
  Piece { ..self, sections, jump }
}

// Leaves whole sections out of the second edition. Notes on those have to be flagged, and every
// other note has to find its bar, in both directions.
fn expect_just_these_cut(drawn: Piece, first: Int, end: Int) {
  piece = drawn.with_landmarks_after_jump()
  cut = Cut {
    start: piece.sections[..first].sum(section => Int(section.bars)),
    end: piece.sections[..end].sum(section => Int(section.bars)),
  }

  (full, shortened) = (print(piece, 0), print(piece, 1, cut))
  at_seams = Set.of(beside_a_named_pickup(stretches(piece, cut).flat_map(it => it), shortened))
  left_out = Set.of(full.places.keys().filter(name => not shortened.places.has(name)))
  expect left_out.size > 0
  (there, back) = (outcome_of(full, shortened), outcome_of(shortened, full))
  is_exact = Set.of(there.flagged).union(at_seams) == left_out.union(at_seams)
    and at_seams.has_all(Set.of(there.misplaced + back.misplaced + back.flagged))
  if not is_exact { panic("{there} and {back}: {full.text} / {shortened.text}") }
}

test "a named section with repeat signs is flagged if it's left out, and nothing else is" (
  drawn: Piece,
  place: u8,
) {
  if drawn.sections.size == 1 { return }
  id = 1 + Int(place) % (drawn.sections.size - 1)
  var sections: List<Section> = drawn.sections
  sections[id].is_named = true
  sections[id].styles[0].is_written_out = false
  if sections[id].form is :once { sections[id].form = :repeated }

  // It takes another landmark, or the end of the piece, to show where the section ends.
  if edit sections.get(id + 1) is some(next) { next.is_named = true }
  expect_just_these_cut(Piece { ..drawn, sections }, id, id + 1)
}

test "a named section that both editions have is never cut, whichever writes out its repeat" (
  drawn: Piece,
  place: u8,
  count: Few,
) {
  if drawn.sections.size <= count { return }
  first = Int(place) % (drawn.sections.size - count + 1)
  sections = drawn.sections.map(section => Section { ..section, is_named: true })
  expect_just_these_cut(Piece { ..drawn, sections }, first, first + count)
}

test "a missing named section is flagged in any meter, even if the cut runs on past it" {
  (before, own, after) = (each(2..=4), each(2..=4), each(2..=4))

  // If both parts change meter where it begins, they're matched there. README.md has this limit.
  if own == after and own != before { return }

  signed = Style { is_written_out: false, rests: false }
  written_out = Style { ..signed, is_written_out: true }
  plain = Section { bars: 4, beats: u8(before), form: :once, is_named: false, styles: [signed; 2] }
  missing = Section {
    ..plain,
    beats: u8(own),
    form: each(Form.repeated, :with_endings),
    is_named: true,
  }

  next = Section {
    ..plain,
    beats: u8(after),
    form: each(Form.all),
    styles: [each(signed, written_out), each(signed, written_out)],
  }

  piece = Piece { sections: [plain, missing, next], openings: none }
  cut = Cut { start: 4, end: each(8, 9), restates_tempo: false }
  (full, shortened) = (print(piece, 0), print(piece, 1, cut))
  flagged = flagged_bars(full, shortened)
  expect full.places.keys().all(name => shortened.places.has(name) or flagged.has(name))
  _ = flagged_bars(shortened, full)
}
