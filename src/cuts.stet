// Narrows down a single cut, in a stretch that has no more matching signposts to go by.
import ./signposts { Side }
import ./timeline { Span, Tick, Timeline }

// How far into the stretch the cut may begin. It's located exactly if the two are equal.
pub data Window { earliest: Tick, latest: Tick } where earliest <= latest

pub fn locate(longer: Side, long: Span, shorter: Side, short: Span) -> Window {
  require long.size() > short.size()

  window = by_barring(longer.part, long, shorter.part, short)
    else return Window { earliest: 0, latest: short.size() }
  size = long.size() - short.size()
  fits = (untaken_repeats(longer.part, long, size) + unshared_sections(longer, long, shorter, size))
    .map(start => start - long.start)
    .filter(start => window.earliest <= start <= window.latest)
  if fits is [start] { Window { earliest: start, latest: start } } else { window }
}

// The parts are barred alike before the cut and after it. Returns none if no one cut would do that.
fn by_barring(longer: Timeline, long: Span, shorter: Timeline, short: Span) -> Window? {
  var before = 0
  while before < short.size() {
    (ours, theirs) = (long.start + before, short.start + before)
    if not is_same_beat(longer, ours, shorter, theirs) { break }
    before += min(longer.bar_at(ours).span.end - ours, shorter.bar_at(theirs).span.end - theirs)
  }

  var after = 0
  while after < short.size() {
    (ours, theirs) = (long.end - after, short.end - after)
    if not is_same_beat(longer, ours - 1, shorter, theirs - 1) { break }
    after += min(
      ours - longer.bar_at(ours - 1).span.start,
      theirs - shorter.bar_at(theirs - 1).span.start,
    )
  }

  if before + after < short.size() { return none }

  // The stretch may end partway through its last bar, and then `before` has gone past it.
  Window { earliest: short.size() - after, latest: min(before, short.size()) }
}

// This goes by meter and beat, so that a bar which a repeat sign divides is like a whole one.
fn is_same_beat(part: Timeline, tick: Tick, other: Timeline, other_tick: Tick) -> Bool {
  (bar, other_bar) = (part.bar_at(tick), other.bar_at(other_tick))
  bar.full_size == other_bar.full_size and bar.position(tick) == other_bar.position(other_tick)
}

// If the stretch is all within a repeat, any cut of whole passes leaves the same music, so the
// later passes are the missing ones. In a wider stretch, the shorter part might instead have
// written the repeat out and cut something else.
fn untaken_repeats(longer: Timeline, long: Span, size: Tick) -> List<Int> {
  longer.repeats_in(long)
    .filter(repeat => repeat.span.contains(long))
    .flat_map(repeat => repeat.shortcuts())
    .filter(shortcut => shortcut.size() == size and long.contains(shortcut))
    .map(shortcut => Int(shortcut.start))
}

// Finds the sections that are just the missing size, and have a name that the shorter part never
// mentions. A section runs from its landmark to a later one, or to the end of the stretch.
fn unshared_sections(longer: Side, long: Span, shorter: Side, size: Tick) -> List<Int> {
  landmarks = longer.signposts.within(:landmark, long)
  ends = Set.of(landmarks.map(landmark => landmark.at) + [long.end])
  var starts = landmarks
    .filter(
      landmark => not shorter.signposts.has_landmark(landmark.key) and ends.has(landmark.at + size)
    )
    .map(landmark => landmark.at)
  starts.dedup()
  starts
}
