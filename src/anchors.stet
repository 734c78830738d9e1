// Matches the signposts of two parts, such as their landmarks, to find moments that correspond.
//
// A reading is a list of matches that's in order in both parts. The best readings match the most
// signposts, and among those need the fewest cuts. A landmark may come round several times, so
// there can be several best readings. Only what they all agree on is trusted.
import ./concordance { Kind, Step }
import ./signposts { Signpost, with_keys_of }
import ./timeline { Span, Tick }

// A signpost of each part, which mark the same place.
pub data Pair { first: Signpost, second: Signpost }

pub fn Pair.downbeats(self) -> Anchor { Anchor { first: @first.at, second: @second.at } }

pub fn Pair.swapped(self) -> Pair { Pair { first: @second, second: @first } }

pub fn Pair.shared_upbeat(self) -> Int { min(@first.upbeat, @second.upbeat) }

pub fn Pair.has_unequal_upbeats(self) -> Bool { @first.upbeat != @second.upbeat }

// A span of each part. They begin at the same moment of the music, and end at the same moment.
pub data Stretch { first: Span, second: Span }

pub data Anchor { first: Tick, second: Tick }

pub data Score { matches: Int, cuts: Int }

pub data Agreement { pairs: List<Pair>, score: Score }

// A possible match, with its signposts' indexes and the score of the best reading that it ends.
data Match { first: u32, second: u32, lead: Int, score: Score }

pub fn Stretch.start(self) -> Anchor { Anchor { first: @first.start, second: @second.start } }
pub fn Stretch.end(self) -> Anchor { Anchor { first: @first.end, second: @second.end } }

pub fn Stretch.difference(self) -> Int { (@first.size() - @second.size()).abs() }

pub fn Stretch.is_one_sided(self) -> Bool { @first.size() == 0 or @second.size() == 0 }

pub fn Stretch.swapped(self) -> Stretch { Stretch { first: @second, second: @first } }

pub fn Stretch.as_step(self, kind: Kind) -> Step {
  Step { kind, first: @first.size(), second: @second.size() }
}

pub fn between(start: Anchor, end: Anchor) -> Stretch {
  Stretch {
    first: Span { start: start.first, end: end.first },
    second: Span { start: start.second, end: end.second },
  }
}

// The anchors have to be within the stretch, and in order.
pub fn Stretch.split_at(self, anchors: [Anchor]) -> List<Stretch> {
  var ends = [@start()] + anchors + [@end()]
  ends.dedup()
  List.filled_by(ends.size - 1, index => between(ends[index], ends[index + 1]))
}

// How many more ticks the first part has played by this moment. Only a cut changes it.
pub fn Anchor.lead(self) -> Int { @first - @second }

// Whether neither part is past the other moment yet.
pub fn Anchor.is_by(self, other: Anchor) -> Bool {
  @first <= other.first and @second <= other.second
}

pub fn Score.beats(self, other: Score) -> Bool { (@matches, other.cuts) > (other.matches, @cuts) }

fn better(a: Score, b: Score) -> Score {
  if b.beats(a) { b } else { a }
}

// The signposts are those within the stretch, in playing order.
pub fn agree(first: [Signpost], second: [Signpost], stretch: Stretch) -> Agreement {
  shared_first = with_keys_of(first, second)
  shared_second = with_keys_of(second, first)
  most = min(shared_first.size, shared_second.size)

  // Editions are mostly alike, so first try just the readings that leave few signposts out.
  var slack = 0
  loop {
    agreement = agree_within(shared_first, shared_second, stretch, slack)
    if most - agreement.score.matches <= slack { return agreement }
    slack = 2 * slack + 1
  }
}

fn agree_within(first: [Signpost], second: [Signpost], stretch: Stretch, slack: Int) -> Agreement {
  forward = sweep(first, second, stretch.start().lead(), slack)
  backward = sweep(mirrored(first), mirrored(second), -stretch.end().lead(), slack)

  // The backward sweep meets the same matches, in the opposite order.
  totals = List.filled_by(forward.size, index => {
    before = forward[index].score
    after = backward[backward.size - 1 - index].score
    Score { matches: before.matches + after.matches - 1, cuts: before.cuts + after.cuts }
  })

  var best = Score {
    matches: 0,
    cuts: if stretch.first.size() == stretch.second.size() { 0 } else { 1 },
  }

  for total in totals { best = better(best, total) }

  // Every best reading has an nth match, so they agree on it if there's only one candidate.
  var candidates = List.filled(best.matches, List<Match>())
  for index, found in forward {
    if totals[index] == best { candidates[found.score.matches - 1].push(found) }
  }

  Agreement { pairs: candidates.flat_map(nth => if_at_one_place(nth, first, second)), score: best }
}

fn if_at_one_place(matches: [Match], first: [Signpost], second: [Signpost]) -> List<Pair> {
  place = (first[matches[0].first].at, second[matches[0].second].at)
  if matches.any(found => (first[found.first].at, second[found.second].at) != place) { return [] }
  pairs = matches.map(found => Pair { first: first[found.first], second: second[found.second] })
  if matches.all(found => found.lead == place.0 - place.1) { return pairs }
  pairs.map(pair => Pair { first: pair.first.at_start(), second: pair.second.at_start() })
}

fn mirrored(signposts: [Signpost]) -> List<Signpost> {
  signposts.reversed().map(post => Signpost { ..post, at: -post.at, upbeat: -post.upbeat })
}

// Returns the leads at which two signposts can match, the lesser first, or the only one twice.
// They match at their downbeats. But if the bars there differ, one part's pickup may be the start
// of a bar in the other, so they can also match where they start.
fn leads(ours: Signpost, theirs: Signpost) -> [Int; 2] {
  lead = ours.at - theirs.at
  other = if ours.bar_size == theirs.bar_size { lead } else { ours.start() - theirs.start() }
  [min(lead, other), max(lead, other)]
}

// The score of a reading that draws on the first `drawn` of the second part's signposts.
data Ending { drawn: Int, score: Score }

// Keeps the endings rising in both fields, so that the last one that fits is the best. A new one
// only goes before the end if the parts list the landmarks of one barline in different orders.
fn add_ending(edit endings: List<Ending>, ending: Ending) {
  at = endings.partition_point(other => other.drawn < ending.drawn)
  while at < endings.size and not endings[at].score.beats(ending.score) { _ = endings.remove(at) }
  if at == endings.size or endings[at].drawn > ending.drawn { endings.insert(at, ending) }
}

// Scores each match of the readings that leave out at most `slack` of the shorter list.
fn sweep(first: [Signpost], second: [Signpost], start_lead: Int, slack: Int) -> List<Match> {
  nothing = Score { matches: 0, cuts: 0 }
  most = min(first.size, second.size)
  var found = List<Match>()

  // The best readings among the earlier signposts of `first`: for each lead that they end with, and
  // for each number of the signposts of `second` that they draw on.
  var best_by_lead =
    Map.of_pairs([(start_lead, List.filled(1, Ending { drawn: 0, score: nothing }))])
  var best_before = List.filled(second.size + 1, nothing)
  for i, ours in first {
    from = max(0, i - (first.size - most) - slack)
    to = min(second.size, i + (second.size - most) + slack + 1)
    found_before = found.size
    var earlier = nothing, with_ours = nothing
    for j in from..to {
      earlier = better(earlier, best_before[j])
      best_before[j] = better(earlier, with_ours)
      if second[j].key != ours.key { continue }

      possible = leads(ours, second[j])
      for lead in possible {
        var score = Score { ..earlier, cuts: earlier.cuts + 1 }
        if best_by_lead.get(lead) is some(uncut)
            and uncut.last_where(ending => ending.drawn <= j) is some(ending) {
          score = better(score, ending.score)
        }

        score.matches += 1
        with_ours = better(with_ours, score)
        found.push(Match { first: u32(i), second: u32(j), lead, score })
        if lead == possible[1] { break }
      }
    }

    best_before[to] = better(best_before[to], better(earlier, with_ours))
    for Match { second: j, lead, score, .. } in found[found_before..] {
      add_ending(edit best_by_lead.get_or_insert(lead, []), Ending { drawn: j + 1, score })
    }
  }

  found
}
