// Locates cuts in a stretch that has no more matching signposts to go by. In this module's private
// functions, a stretch's first part is the longer one.
import ./anchors { Anchor, Stretch, between }
import ./sides { Side }
import ./timeline { Span, Tick, Timeline }

// Returns the moments that are known to correspond, in order.
pub fn locate(first: Side, second: Side, stretch: Stretch) -> List<Anchor> {
  if stretch.first.size() > stretch.second.size() { return locate_in(first, second, stretch) }
  locate_in(second, first, stretch.swapped())
    .map(anchor => Anchor { first: anchor.second, second: anchor.first })
}

// Whether the stretch ends with a section or a repeat that may be just what the shorter part lacks.
pub fn may_end(first: Side, second: Side, stretch: Stretch) -> Bool {
  if stretch.first.size() < stretch.second.size() {
    return may_end(second, first, stretch.swapped())
  }

  likely_cuts(first, second, stretch)
    .has(Span { start: stretch.first.end - stretch.difference(), end: stretch.first.end })
}

fn likely_cuts(longer: Side, shorter: Side, stretch: Stretch) -> List<Span> {
  long = sides.from_downbeat(longer, shorter, stretch).first
  untaken_repeats(longer.part, long, stretch.difference())
    + unshared_sections(longer, shorter, stretch)
}

fn locate_in(longer: Side, shorter: Side, stretch: Stretch) -> List<Anchor> {
  require stretch.first.size() > stretch.second.size()

  fits = likely_cuts(longer, shorter, stretch).filter_map(cut => {
    start = Anchor { first: cut.start, second: cut.start - stretch.start().lead() }
    end = Anchor { first: cut.end, second: cut.end - stretch.end().lead() }
    rest = [between(stretch.start(), start), between(end, stretch.end())]
    if rest.any(piece => earliest_fit(longer.part, shorter.part, piece) is none) { return none }
    some([start, Anchor { ..start, first: cut.end }, end])
  })

  if fits is [[start, end, _]] {
    cut = Span { start: start.first, end: end.first }
    if not has_a_shared_section(longer, shorter, stretch, cut) { return fits[0] }
  }

  by_barring(longer.part, shorter.part, stretch)
}

// Whether a section begins inside the cut, whose name the shorter part has in this stretch too,
// and the longer has nowhere else there. Such a name isn't matched if it could be a later pass.
fn has_a_shared_section(longer: Side, shorter: Side, stretch: Stretch, cut: Span) -> Bool {
  (ours, theirs) = sides.in_stretch(longer, shorter, stretch, :landmark)
  var inside = Set<Text>(), outside = Set<Text>()
  for post in ours {
    if post.start() <= cut.start or post.at >= cut.end {
      outside.add(post.key)
    } else if not longer.part.bar_at(post.at).is_heard_before {
      inside.add(post.key)
    }
  }

  theirs.any(post => inside.has(post.key) and not outside.has(post.key))
}

// Some of the shorter part, and how many ticks later it's placed in the longer.
data Run { span: Span, lead: Int }

// However many cuts there are, a beat of the shorter part lies between its earliest and its latest
// possible place in the longer. So it's known wherever those two are the same.
fn by_barring(longer: Timeline, shorter: Timeline, stretch: Stretch) -> List<Anchor> {
  earliest = earliest_fit(longer, shorter, stretch) else return []
  latest = latest_fit(longer, shorter, stretch) else return []
  var known = List<Anchor>(), i = 0, j = 0
  while i < earliest.size and j < latest.size {
    (early, late) = (earliest[i], latest[j])
    (start, end) = (max(early.span.start, late.span.start), min(early.span.end, late.span.end))
    if early.lead == late.lead {
      if known.last() == Anchor { first: start + early.lead, second: start } {
        _ = known.pop()
      } else {
        known.push(Anchor { first: start + early.lead, second: start })
      }

      known.push(Anchor { first: end + early.lead, second: end })
    }

    if early.span.end == end { i += 1 }
    if late.span.end == end { j += 1 }
  }

  known
}

// Places each beat of the shorter part on the first free beat that has its meter and its position
// in the bar, so a bar that a repeat sign divides is like a whole one. Returns none if they run
// out.
fn earliest_fit(longer: Timeline, shorter: Timeline, stretch: Stretch) -> List<Run>? {
  var runs = List<Run>(), ours = stretch.first.start, theirs = stretch.second.start
  while theirs < stretch.second.end {
    if ours == stretch.first.end { return none }
    (our_bar, their_bar) = (longer.bar_at(ours), shorter.bar_at(theirs))
    room = min(our_bar.span.end, stretch.first.end) - ours
    skipped = their_bar.position(theirs) - our_bar.position(ours)
    if our_bar.full_size != their_bar.full_size or not (0 <= skipped < room) {
      ours += room
      continue
    }

    size = min(room - skipped, min(their_bar.span.end, stretch.second.end) - theirs)
    runs.push(Run {
      span: Span { start: theirs, end: theirs + size },
      lead: ours + skipped - theirs,
    })

    ours += skipped + size
    theirs += size
  }

  runs
}

// The same, working back from the end.
fn latest_fit(longer: Timeline, shorter: Timeline, stretch: Stretch) -> List<Run>? {
  var runs = List<Run>(), ours = stretch.first.end, theirs = stretch.second.end
  while theirs > stretch.second.start {
    if ours == stretch.first.start { return none }
    (our_bar, their_bar) = (longer.bar_at(ours - 1), shorter.bar_at(theirs - 1))
    room = ours - max(our_bar.span.start, stretch.first.start)
    skipped = our_bar.position(ours) - their_bar.position(theirs)
    if our_bar.full_size != their_bar.full_size or not (0 <= skipped < room) {
      ours -= room
      continue
    }

    size = min(room - skipped, theirs - max(their_bar.span.start, stretch.second.start))
    runs.push(Run {
      span: Span { start: theirs - size, end: theirs },
      lead: ours - skipped - theirs,
    })

    ours -= skipped + size
    theirs -= size
  }

  runs.reversed()
}

// If the stretch is all within a repeat, any cut of whole passes leaves the same music, so the
// later passes are the missing ones. In a wider stretch, the shorter part might instead have
// written the repeat out and cut something else.
fn untaken_repeats(longer: Timeline, long: Span, size: Tick) -> List<Span> {
  longer.repeats_in(long)
    .filter(repeat => repeat.span.contains(long))
    .flat_map(repeat => repeat.shortcuts())
    .filter(shortcut => shortcut.size() == size and long.contains(shortcut))
}

// Finds the sections that are just the missing size, and have a name that the shorter part never
// mentions. A section runs from its landmark to a later one, or to the end of the stretch. Each
// landmark takes its pickup with it.
fn unshared_sections(longer: Side, shorter: Side, stretch: Stretch) -> List<Span> {
  (long, size) = (stretch.first, stretch.difference())
  (landmarks, _) = sides.in_stretch(longer, shorter, stretch, :landmark)
  ends = Set.of(landmarks.map(landmark => landmark.start()) + [long.end])
  next_downbeat = long.end + sides.upbeat_at(longer, shorter, stretch.end())
  var sections = List<Span>()
  for landmark in landmarks {
    if shorter.has_landmark(landmark.key) { continue }

    // If a pickup is typed at only one of its ends, it's measured between its downbeats.
    start = landmark.start()
    if ends.has(start + size) {
      sections.push(Span { start, end: start + size })
    } else if ends.has(landmark.at + size) {
      // The shorter part may type the next section's pickup, though its name wasn't matched.
      seam = Anchor { first: start + size, second: start - stretch.start().lead() }
      is_typed = sides.upbeat_at(longer, shorter, seam) == landmark.upbeat
      sections.push(Span { start, end: size + if is_typed { start } else { landmark.at } })
    } else if landmark.at + size == next_downbeat {
      sections.push(Span { start: min(start, long.end - size), end: long.end })
    }
  }

  sections.dedup()
  sections
}
