// Lays out the table of equivalent places, and the list of cuts below it.
import printf
import unicode
import ./concordance { Passage, follow_on }
import ./editions { Editions }
import ./landmarks { landmark_key }
import ./places { length_text, span_text }
import ./timeline { PlayedBar, Span, Timeline }

// Returns what each row of the table is about.
fn rows_of(editions: Editions, has_every_bar: Bool) -> List<Passage> {
  // Every tick that either player plays is in one row, in playing order.
  claim follow_on(result, (0, 0), (editions.first.span().end, editions.second.span().end))

  // A row only pairs what the alignment has paired, and stays on one time through.
  claim every row in result { is_faithful(editions, row) }

  var rows = List<Passage>()
  for index, passage in editions.concordance.passages {
    invariant follow_on(rows, (0, 0), ends_before(editions.concordance.passages, index))

    if passage.kind is :paired {
      rows.append(
        editions.split(passage, (before, bar) => has_every_bar or places.is_row_break(before, bar))
      )
    } else {
      rows.push(passage)
    }
  }

  rows
}

spec fn is_faithful(editions: Editions, row: Passage) -> Bool {
  if row.kind is not :paired { return editions.concordance.passages.has(row) }
  editions.is_one_time_through(row)
    and any passage in editions.concordance.passages { row.is_paired_within(passage) }
}

spec fn ends_before(passages: [Passage], index: Int) -> (Int, Int) {
  last = passages.get(index - 1) else return (0, 0)
  (last.first.end, last.second.end)
}

pub fn text(editions: Editions, has_every_bar: Bool) -> Text {
  Editions { first, second, concordance } = editions
  var rows: List<List<Text>> = [[first.name, second.name, "Beats", "Remarks"]]
  for row in rows_of(editions, has_every_bar) {
    rows.push(
      if row.kind is :paired { paired_row(editions, row) } else { unpaired_row(editions, row) }
    )
  }

  cuts = concordance.passages.filter(passage => passage.is_cut())
  summary: List<Text> = if cuts.is_empty() {
    ["No cuts found."]
  } else {
    cuts.flat_map(cut => cut_lines(editions, cut))
  }

  unicode.format_table(rows, [:left, :left, :right])
    + "\n"
    + summary.map(line => printf.replace_control_chars(line) + "\n").join("")
}

fn paired_row(editions: Editions, row: Passage) -> List<Text> {
  Editions { first, second, .. } = editions
  [
    span_text(first, row.first),
    span_text(second, row.second),
    length_text(first, row.first.size()),
    remarks(first, row.first, second, row.second).join("; "),
  ]
}

fn remarks(first: Timeline, ours: Span, second: Timeline, theirs: Span) -> List<Text> {
  var seen = Set<Text>(), found = List<Text>()
  for name in places.landmarks_at(first, ours.start) + places.landmarks_at(second, theirs.start) {
    if seen.add(landmark_key(name)) { found.push(name) }
  }

  (our_bar, their_bar) = (first.bar_at(ours.start), second.bar_at(theirs.start))
  if is_written_out(their_bar, our_bar) { found.push("repeat written out in {second.name}") }
  if is_written_out(our_bar, their_bar) { found.push("repeat written out in {first.name}") }
  if our_bar.full_size != their_bar.full_size { found.push("barred differently") }
  if places.rest_text(first, ours) is some(rest) { found.push("{first.name}: {rest}") }
  if places.rest_text(second, theirs) is some(rest) { found.push("{second.name}: {rest}") }
  found
}

fn is_written_out(bar: PlayedBar, counterpart: PlayedBar) -> Bool {
  counterpart.is_heard_before and not bar.is_heard_before
}

fn unpaired_row(editions: Editions, passage: Passage) -> List<Text> {
  Editions { first, second, .. } = editions
  sides = sides_of(editions, passage)
  lengths = [passage.first.size(), passage.second.size()].filter(size => size > 0)
  [
    if passage.first.size() == 0 { "-" } else { span_text(first, passage.first) },
    if passage.second.size() == 0 { "-" } else { span_text(second, passage.second) },
    lengths.map(size => length_text(first, size)).join(" vs "),
    match passage.kind {
      :padding => "only {sides.longer.name} fills up this bar"
      :missing => (
        places.landmarks_at(sides.longer, sides.long.start) + ["CUT: not in {sides.shorter.name}"]
      ).join("; ")
      :unsure => "CUT somewhere in here"
      :paired => panic("a paired passage has rows of its own")
    },
  ]
}

// A passage's two parts, by which has more music in it.
data Sides { longer: read Timeline, long: Span, shorter: read Timeline, short: Span }

fn sides_of(editions: Editions, passage: Passage) -> Sides {
  if passage.first.size() >= passage.second.size() {
    Sides {
      longer: editions.first,
      long: passage.first,
      shorter: editions.second,
      short: passage.second,
    }
  } else {
    Sides {
      longer: editions.second,
      long: passage.second,
      shorter: editions.first,
      short: passage.first,
    }
  }
}

fn cut_lines(editions: Editions, passage: Passage) -> List<Text> {
  Sides { longer, long, shorter, short } = sides_of(editions, passage)
  place = "{longer.name} {span_text(longer, long)}"
  if long.size() == short.size() {
    return [
      "Cut: {place} is as long as {shorter.name} {span_text(shorter, short)}.",
      "  But their landmarks or barlines don't line up.",
    ]
  }

  lacks = "Cut: {shorter.name} lacks {amount_text(longer, long, long.size() - short.size())}"
  if passage.kind is :missing {
    return ["{lacks} at {place}.", "  {seam_text(shorter, short)}"]
  }

  ["{lacks} somewhere in {place}."] + advice(longer, long, shorter, long.size() - short.size())
}

fn advice(longer: Timeline, long: Span, shorter: Timeline, size: Int) -> List<Text> {
  for repeat in longer.repeats_in(long) {
    if repeat.shortcuts().any(shortcut => shortcut.size() == size and long.contains(shortcut)) {
      return [
        "  That's as long as the repeat of {span_text(longer, repeat.bodies[0])}.",
        "  If {shorter.name} doesn't take it, give both parts a landmark just before it and just after.",
      ]
    }
  }

  ["  To narrow it down, give both parts a landmark in there."]
}

// Gives a length in beats, and in bars too if the span has just one length of bar.
fn amount_text(part: Timeline, span: Span, ticks: Int) -> Text {
  beats = places.beats_in_words(part, ticks)
  bar_size = part.bar_at(span.start).full_size
  is_steady = part.seams(span, (before, bar) => before.full_size != bar.full_size).is_empty()
  if is_steady and ticks % bar_size == 0 {
    "{beats} ({(ticks / bar_size).with_noun("bar")})"
  } else {
    beats
  }
}

// Says where a cut falls in the part that lacks the music.
fn seam_text(part: Timeline, seam: Span) -> Text {
  if seam.start == part.span().end { return "{part.name} has ended by then." }
  next = Span { start: seam.start, end: part.bar_at(seam.start).span.end }
  "{part.name} goes on at {span_text(part, next)}."
}
