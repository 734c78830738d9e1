// Follows a part's repeat signs, to put its bars in playing order.
import ./fraction { Count, max_number }
import ./mistake { Mistake }
import ./part { Part, Passes, Sign, are_in_order }

pub type Route {
  pub readonly visits: List<Visit>,
  pub readonly repeats: List<Repeat>,

  // The landmarks of the signs that send the player back, by the index of the visit that follows.
  pub readonly landings: Map<Size, List<Text>>,
}
  claim @visits.size > 0
  claim counts_each_time(@visits)

// Whenever a bar is played again, that's a later time through. So no two visits are alike.
pub spec fn counts_each_time(visits: [Visit]) -> Bool {
  every j in 0..visits.size {
    visits[j].time >= 1 and every i in 0..j {
      if visits[i].bar == visits[j].bar { visits[i].time < visits[j].time }
    }
  }
}

// One playing of the printed bar whose index is `bar`. A second ending is only played once, but
// that's on the second time through.
pub data Visit { bar: Size, time: Int }

// Where a repeat lies among the visits. Each pass plays `body_size` bars, and then its ending.
pub data Repeat {
  pass_starts: List<Size>,
  body_size: Size,
  end: Size,
  last_landmarks: List<Text> = [],  // those that are typed at the end of its body
}

// The printed bars from `start` up to, but not including, `end`.
data Bars { start: Size, end: Size }

spec fn Bars.has(self, bar: Int) -> Bool { @start <= bar < @end }

// Each of the bars in turn, with this time through.
spec fn Bars.on(self, time: Int) -> [(Int, Int)] {
  range_list(@start, @end).map(bar => (bar, time))
}

data Ending { passes: Passes, bars: Bars, landmarks: List<Text> = [] }

// What has been played so far.
type Played {
  visits: List<Visit> = [],
  last_time: Map<Size, Int> = Map(),  // for each bar that has been played
}
  claim counts_each_time(@visits)
  claim every visit in @visits { visit.time <= (@last_time.get(visit.bar) else 0) }
  claim every bar, time in @last_time { time >= 1 and @visits.any(visit => visit.bar == bar) }

// It's 0 for a bar that hasn't been played.
spec fn Played.time_of(self, bar: Size) -> Int { @last_time.get(bar) else 0 }

spec fn Played.order(self) -> [(Int, Int)] { @visits.map(visit => (visit.bar, visit.time)) }

spec fn Played.bars(self) -> [Int] { @visits.map(visit => visit.bar) }

fn Played.play(edit self, bars: Bars, time: Int) {
  proved require every bar: Size {
    if bars.has(bar) { @time_of(bar) < time }
  }

  claim every bar: Size {
    @time_of(bar) == if bars.has(bar) { time } else { (old self).time_of(bar) }
  }

  claim @order() == (old self).order() + bars.on(time)
  claim @bars() == (old self).bars() + range_list(bars.start, bars.end)

  for bar in bars.start..bars.end {
    invariant @bars() == (old self).bars() + range_list(bars.start, bar)
    invariant @order() == (old self).order() + range_list(bars.start, bar).map(done => (done, time))
    invariant every other: Size {
      @time_of(other) == if bars.start <= other < bar { time } else { (old self).time_of(other) }
    }

    @visits.push(Visit { bar, time })
    @last_time[bar] = time
  }
}

type Player {
  signs: Deque<Sign>,
  played: Played = Played {},
  repeats: List<Repeat> = [],
  landings: Map<Size, List<Text>> = Map(),
  early_endings: Set<Size> = Set(),  // the bars that the last pass of their repeat leaves out
  next_bar: Size = 0,                // the first one that's still to be played
  opened: Sign? = none,              // the '|:' that's waiting for its ':|'
}

// Whether the player has played just the bars before `next_bar`.
spec fn Player.is_caught_up(self) -> Bool {
  every bar: Size { (@played.time_of(bar) > 0) == (bar < @next_bar) }
}

pub fn unfold(part: Part) -> Route {
  // Every printed bar is played, and nothing else is.
  claim if succeeds {
    every bar in 0..part.bars.size { result.visits.any(visit => visit.bar == bar) }
  }

  claim if succeeds {
    every visit in result.visits { visit.bar < part.bars.size }
  }

  var player = Player { signs: Deque() }
  for index, sign in part.signs {
    invariant player.signs.items() == part.signs[..index]

    player.signs.push_back(sign)
  }

  while player.signs.pop_front() is some(sign) { player.follow(sign, proof_only(part.bars.size)) }

  if player.opened is some(sign) { fail sign.mistake("this '|:' has no ':|'") }
  player.play_up_to(part.bars.size)
  if player.played.visits.size > max_number { fail too_long(part.signs.last()?.line else 1) }
  prove every bar in 0..part.bars.size { player.played.time_of(bar) > 0 }
  Route { visits: player.played.visits, repeats: player.repeats, landings: player.landings }
}

// `last` is the barline at which the part ends.
fn Player.follow(edit self, sign: Sign, last: ProofOnly<Int>) {
  proved require @is_caught_up() and @next_bar <= sign.at <= last
  proved require are_in_order(@signs.items(), sign.at, last)
  claim if succeeds { @is_caught_up() and @next_bar <= last }
  claim if succeeds { are_in_order(@signs.items(), @next_bar, last) }

  // A ':|' plays the bars that are waiting twice, or as often as it says.
  claim if succeeds and sign.kind is :close_repeat(times) {
    no_endings = List.filled(times else 2, Bars { start: sign.at, end: sign.at })
    @played.order()
      == (old self).played.order()
        + each_pass(Bars { start: old @next_bar, end: sign.at }, no_endings)
  }

  match sign.kind {
    :open_repeat => {
      if @opened is not none { fail sign.mistake("a repeat can't begin inside another") }
      @play_up_to(sign.at)
      @opened = sign
    }
    :close_repeat(times) => {
      nothing = Bars { start: sign.at, end: sign.at }
      @play_repeat(sign, List.filled(times else 2, nothing))
    }
    :open_ending(passes) => {
      endings = read_endings(edit @signs, sign, passes, last)
      @play_repeat(sign, ending_of_each_pass(sign, endings))
      add_landings(edit @landings, @repeats[@repeats.size - 1], endings)
    }
    :close_ending => fail sign.mistake("this ']' has no ending to close")
    :go_back(start, end) => @play_again(sign, Bars { start, end })
  }
}

// As is the custom, repeats aren't taken again, so only their last endings are played.
fn Player.play_again(edit self, sign: Sign, bars: Bars) {
  proved require @is_caught_up() and @next_bar <= sign.at
  claim if succeeds { @is_caught_up() and @next_bar == sign.at }

  // It plays on up to the sign, and then those bars in order, except for the early endings.
  claim if succeeds {
    @played.bars()
      == (old self).played.bars()
        + range_list(old @next_bar, sign.at)
        + range_list(bars.start, bars.end)
          .filter(bar => not @early_endings.any(early => early == bar))
  }

  if @opened is not none {
    fail sign.mistake("a da capo or dal segno can't be inside a repeat")
  }

  if @early_endings.has(bars.start) or @early_endings.has(bars.end - 1) {
    fail sign.mistake("its 'segno', 'fine' or 'to-coda' is in an ending that isn't played again")
  }

  @play_up_to(sign.at)
  @landings[@played.visits.size] = sign.landmarks
  for bar in bars.start..bars.end {
    invariant @is_caught_up()
    invariant @played.bars()
      == (old self).played.bars()
        + range_list(old @next_bar, sign.at)
        + range_list(bars.start, bar).filter(done => not @early_endings.any(early => early == done))

    if @early_endings.has(bar) { continue }
    time = @played.last_time.get(bar) else panic("every bar before the sign has been played")
    @played.play(Bars { start: bar, end: bar + 1 }, time + 1)
  }

  if @played.visits.size > max_number { fail too_long(sign.line) }
}

fn Player.play_up_to(edit self, end: Size) {
  proved require @is_caught_up() and @next_bar <= end
  claim @is_caught_up() and @next_bar == end
  claim @played.bars() == (old self).played.bars() + range_list(old @next_bar, end)

  @played.play(Bars { start: @next_bar, end }, 1)
  @next_bar = end
}

// Whether the endings hold just the bars from `start` up to the end of the last of them.
spec fn fill_bars_from(endings: [Bars], start: Int) -> Bool {
  last = endings.last() else return false
  (every ending in endings { start <= ending.start <= ending.end <= last.end })
    and every bar: Size {
      if start <= bar < last.end {
        any ending in endings { ending.has(bar) }
      }
    }
}

// The body and then the first ending on the 1st time through, and so on.
spec fn each_pass(body: Bars, endings: [Bars]) -> [(Int, Int)] {
  last = endings.last() else return []
  each_pass(body, endings[..endings.size - 1]) + body.on(endings.size) + last.on(endings.size)
}

// The body ends at `sign`. With no '|:', it starts where the last repeat ended, or at the top.
fn Player.play_repeat(edit self, sign: Sign, endings: [Bars]) {
  proved require @is_caught_up() and @next_bar <= sign.at and fill_bars_from(endings, sign.at)
  claim if succeeds {
    @is_caught_up() and @next_bar == endings[endings.size - 1].end
  }

  claim if succeeds {
    @played.order()
      == (old self).played.order() + each_pass(Bars { start: old @next_bar, end: sign.at }, endings)
  }

  body = Bars { start: @next_bar, end: sign.at }
  if body.start == body.end { fail sign.mistake("there are no bars to repeat") }

  var pass_starts = List<Size>()
  for index, ending in endings {
    invariant every bar: Size {
      if bar < body.start { @played.time_of(bar) > 0 } else { @played.time_of(bar) <= index }
    }

    invariant every bar: Size {
      if bar >= body.start {
        (@played.time_of(bar) > 0)
          == ((index > 0 and body.has(bar)) or any pass in 0..index { endings[pass].has(bar) })
      }
    }

    pass_starts.push(@played.visits.size)
    @played.play(body, index + 1)
    @played.play(ending, index + 1)
    if @played.visits.size > max_number { fail too_long(sign.line) }
  }

  last_ending = endings[endings.size - 1]
  for bar in body.end..last_ending.start { @early_endings.add(bar) }
  @next_bar = last_ending.end

  @repeats.push(Repeat {
    pass_starts,
    body_size: body.end - body.start,
    end: @played.visits.size,
    last_landmarks: sign.landmarks,
  })

  @opened = none
}

// Each ending but the last leads to the start of the next pass.
fn add_landings(edit landings: Map<Size, List<Text>>, repeat: Repeat, endings: [Ending]) {
  for ending in endings[..endings.size - 1] {
    for pass in ending.passes { landings[repeat.pass_starts[pass]] = ending.landmarks }
  }
}

// Whether the endings hold just the bars from `start` up to `end`.
spec fn lie_between(endings: [Ending], start: Int, end: Int) -> Bool {
  (every ending in endings { start <= ending.bars.start <= ending.bars.end <= end })
    and every bar: Size {
      if start <= bar < end {
        any ending in endings { ending.bars.has(bar) }
      }
    }
}

// Reads a row of endings. If the row stops at a ':|', the last time through has an empty ending.
fn read_endings(
  edit signs: Deque<Sign>,
  first: Sign,
  first_passes: Passes,
  last: ProofOnly<Int>,
) -> List<Ending> {
  proved require first.at <= last and are_in_order(signs.items(), first.at, last)
  claim if succeeds {
    result.size > 0 and lie_between(result, first.at, result[result.size - 1].bars.end)
  }

  claim if succeeds { result[result.size - 1].bars.end <= last }
  claim if succeeds {
    are_in_order(signs.items(), result[result.size - 1].bars.end, last)
  }

  var endings = List<Ending>(), start = first.at, passes = first_passes
  loop {
    invariant first.at <= start <= last and are_in_order(signs.items(), start, last)

    close = signs.pop_front() else fail first.mistake("an ending needs a ':|' or a ']' after it")
    if close.kind is not :close_repeat(none) | :close_ending {
      fail close.mistake("an ending has to close with a plain ':|' or a ']'")
    }

    if close.at == start { fail close.mistake("an ending needs at least one bar") }
    endings.push(Ending { passes, bars: Bars { start, end: close.at }, landmarks: close.landmarks })
    if close.kind is :close_ending { return endings }

    start = close.at
    if signs.first() is some(Sign { kind: :open_ending(next_passes), at, .. }) and at == start {
      passes = next_passes
      _ = signs.pop_front()
    } else {
      last_pass =
        Count.of(endings.sum(ending => ending.passes.size) + 1) else fail too_long(close.line)
      return endings + [Ending { passes: [last_pass], bars: Bars { start, end: start } }]
    }
  }
}

fn ending_of_each_pass(sign: Sign, endings: [Ending]) -> List<Bars> {
  // An ending is taken on each time through that it names.
  claim if succeeds {
    every ending in endings {
      every pass in ending.passes { result.get(pass - 1) == ending.bars }
    }
  }

  // Each ending is played, and the last one that's printed is played last.
  claim if succeeds {
    every ending in endings { result.has(ending.bars) }
  }

  claim if succeeds {
    every bars in result {
      any ending in endings { ending.bars == bars }
    }
  }

  claim if succeeds { result.size > 0 and result.last() == endings.last()?.bars }

  by_pass = endings
    .flat_map(ending => ending.passes.map(pass => (pass, ending.bars)))
    .sorted_by(((pass, _)) => pass)
  for index, (pass, _) in by_pass {
    if pass != index + 1 {
      fail sign.mistake("the endings have to number each time through once")
    }
  }

  if endings.size < 2 or endings[endings.size - 1].passes != [by_pass.size] {
    fail sign.mistake("every ending closes with ':|', except the one for the last time through")
  }

  by_pass.map(((_, bars)) => bars)
}

fn too_long(line: Int) -> Mistake {
  Mistake { line, message: "the part plays more than {max_number.with_commas()} bars" }
}
