// Locates cuts in a stretch that has no more matching signposts to go by. In this module, a
// stretch's first part is the longer one.
import ./anchors { Anchor, Stretch }
import ./signposts { Side }
import ./timeline { Span, Tick, Timeline }

// Returns the moments that are known to correspond, in order.
pub fn locate(longer: Side, shorter: Side, stretch: Stretch) -> List<Anchor> {
  require stretch.first.size() > stretch.second.size()

  size = stretch.difference()
  starts = untaken_repeats(longer.part, stretch.first, size)
    + unshared_sections(longer, stretch.first, shorter, size)
  fits = starts
    .map(start => {
      seam = start - stretch.start().lead()
      [Anchor { first: start, second: seam }, Anchor { first: start + size, second: seam }]
    })
    .filter(
      cut => stretch.split_at(cut)
        .all(piece => earliest_fit(longer.part, shorter.part, piece) is not none)
    )
  if fits is [cut] { copy cut } else { by_barring(longer.part, shorter.part, stretch) }
}

// Some of the shorter part, and how many ticks later it's placed in the longer.
data Run { span: Span, lead: Int }

// However many cuts there are, a beat of the shorter part lies between its earliest and its latest
// possible place in the longer. So it's known wherever those two are the same.
fn by_barring(longer: Timeline, shorter: Timeline, stretch: Stretch) -> List<Anchor> {
  earliest = earliest_fit(longer, shorter, stretch) else return []
  latest = latest_fit(longer, shorter, stretch) else return []
  var known = List<Anchor>(), i = 0, j = 0
  while i < earliest.size and j < latest.size {
    (early, late) = (earliest[i], latest[j])
    (start, end) = (max(early.span.start, late.span.start), min(early.span.end, late.span.end))
    if early.lead == late.lead {
      if known.last() == Anchor { first: start + early.lead, second: start } {
        _ = known.pop()
      } else {
        known.push(Anchor { first: start + early.lead, second: start })
      }

      known.push(Anchor { first: end + early.lead, second: end })
    }

    if early.span.end == end { i += 1 }
    if late.span.end == end { j += 1 }
  }

  known
}

// Places each beat of the shorter part on the first free beat that has its meter and its position
// in the bar, so a bar that a repeat sign divides is like a whole one. Returns none if they run
// out.
fn earliest_fit(longer: Timeline, shorter: Timeline, stretch: Stretch) -> List<Run>? {
  var runs = List<Run>(), ours = stretch.first.start, theirs = stretch.second.start
  while theirs < stretch.second.end {
    if ours == stretch.first.end { return none }
    (our_bar, their_bar) = (longer.bar_at(ours), shorter.bar_at(theirs))
    room = min(our_bar.span.end, stretch.first.end) - ours
    skipped = their_bar.position(theirs) - our_bar.position(ours)
    if our_bar.full_size != their_bar.full_size or not (0 <= skipped < room) {
      ours += room
      continue
    }

    size = min(room - skipped, min(their_bar.span.end, stretch.second.end) - theirs)
    runs.push(Run {
      span: Span { start: theirs, end: theirs + size },
      lead: ours + skipped - theirs,
    })

    ours += skipped + size
    theirs += size
  }

  runs
}

// The same, working back from the end.
fn latest_fit(longer: Timeline, shorter: Timeline, stretch: Stretch) -> List<Run>? {
  var runs = List<Run>(), ours = stretch.first.end, theirs = stretch.second.end
  while theirs > stretch.second.start {
    if ours == stretch.first.start { return none }
    (our_bar, their_bar) = (longer.bar_at(ours - 1), shorter.bar_at(theirs - 1))
    room = ours - max(our_bar.span.start, stretch.first.start)
    skipped = our_bar.position(ours) - their_bar.position(theirs)
    if our_bar.full_size != their_bar.full_size or not (0 <= skipped < room) {
      ours -= room
      continue
    }

    size = min(room - skipped, theirs - max(their_bar.span.start, stretch.second.start))
    runs.push(Run {
      span: Span { start: theirs - size, end: theirs },
      lead: ours - skipped - theirs,
    })

    ours -= skipped + size
    theirs -= size
  }

  runs.reversed()
}

// If the stretch is all within a repeat, any cut of whole passes leaves the same music, so the
// later passes are the missing ones. In a wider stretch, the shorter part might instead have
// written the repeat out and cut something else.
fn untaken_repeats(longer: Timeline, long: Span, size: Tick) -> List<Int> {
  longer.repeats_in(long)
    .filter(repeat => repeat.span.contains(long))
    .flat_map(repeat => repeat.shortcuts())
    .filter(shortcut => shortcut.size() == size and long.contains(shortcut))
    .map(shortcut => Int(shortcut.start))
}

// Finds the sections that are just the missing size, and have a name that the shorter part never
// mentions. A section runs from its landmark to a later one, or to the end of the stretch.
fn unshared_sections(longer: Side, long: Span, shorter: Side, size: Tick) -> List<Int> {
  landmarks = longer.signposts.within(:landmark, long)
  ends = Set.of(landmarks.map(landmark => landmark.at) + [long.end])
  var starts = landmarks
    .filter(
      landmark => not shorter.signposts.has_landmark(landmark.key) and ends.has(landmark.at + size)
    )
    .map(landmark => landmark.at)
  starts.dedup()
  starts
}
