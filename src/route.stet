// Follows a part's repeat signs, to put its bars in playing order.
import ./fraction { Count, max_number }
import ./mistake { Mistake }
import ./part { Part, Sign }

pub data Route { visits: List<Visit> = [], repeats: List<Repeat> = [] }

// One playing of the printed bar whose index is `bar`. A second ending is only played once, but
// that's on the second time through.
pub data Visit { bar: Size, time: Int }

// Where a repeat lies among the visits. Each pass plays `body_size` bars, and then its ending.
pub data Repeat { pass_starts: List<Size>, body_size: Size, end: Size }

// The printed bars from `start` up to, but not including, `end`.
data Bars { start: Size, end: Size }

data Ending { passes: List<Count>, bars: Bars }

type Player {
  signs: Deque<Sign>,
  route: Route = Route {},
  last_time: Map<Size, Int> = Map(),  // for each bar that has been played
  early_endings: Set<Size> = Set(),   // the bars that the last pass of their repeat leaves out
  next_bar: Size = 0,                 // the first one that's still to be played
  opened: Sign? = none,               // the '|:' that's waiting for its ':|'
}

pub fn unfold(part: Part) -> Route {
  var player = Player { signs: Deque() }
  for sign in part.signs { player.signs.push_back(sign) }
  while player.signs.pop_front() is some(sign) { player.follow(sign) }

  if player.opened is some(sign) { fail sign.mistake("this '|:' has no ':|'") }
  player.play_up_to(part.bars.size)
  if player.route.visits.size > max_number { fail too_long(part.signs.last()?.line else 1) }
  player.route
}

fn Player.follow(edit self, sign: Sign) {
  match sign.kind {
    :open_repeat => {
      if @opened is not none { fail sign.mistake("a repeat can't begin inside another") }
      @play_up_to(sign.at)
      @opened = sign
    }
    :close_repeat(times) => {
      nothing = Bars { start: sign.at, end: sign.at }
      @play_repeat(sign, List.filled(times else 2, nothing))
    }
    :open_ending(passes) =>
      @play_repeat(sign, ending_of_each_pass(sign, @read_endings(sign, passes)))
    :close_ending => fail sign.mistake("this ']' has no ending to close")
    :go_back(start, end) => @play_again(sign, Bars { start, end })
  }
}

// As is the custom, repeats aren't taken again, so only their last endings are played.
fn Player.play_again(edit self, sign: Sign, bars: Bars) {
  if @opened is not none {
    fail sign.mistake("a da capo or dal segno can't be inside a repeat")
  }

  if @early_endings.has(bars.start) or @early_endings.has(bars.end - 1) {
    fail sign.mistake("its 'segno', 'fine' or 'to-coda' is in an ending that isn't played again")
  }

  @play_up_to(sign.at)
  for bar in bars.start..bars.end {
    if @early_endings.has(bar) { continue }
    time = @last_time.get(bar) else panic("every bar before the sign has been played")
    @play(Bars { start: bar, end: bar + 1 }, time + 1)
  }

  if @route.visits.size > max_number { fail too_long(sign.line) }
}

fn Player.play_up_to(edit self, end: Size) {
  @play(Bars { start: @next_bar, end }, 1)
  @next_bar = end
}

fn Player.play(edit self, bars: Bars, time: Int) {
  for bar in bars.start..bars.end {
    @route.visits.push(Visit { bar, time })
    @last_time[bar] = time
  }
}

// The body ends at `sign`. With no '|:', it starts where the last repeat ended, or at the top.
fn Player.play_repeat(edit self, sign: Sign, endings: [Bars]) {
  body = Bars { start: @next_bar, end: sign.at }
  if body.start == body.end { fail sign.mistake("there are no bars to repeat") }

  var pass_starts = List<Size>()
  for index, ending in endings {
    pass_starts.push(@route.visits.size)
    @play(body, index + 1)
    @play(ending, index + 1)
    if @route.visits.size > max_number { fail too_long(sign.line) }
  }

  last_ending = endings[endings.size - 1]
  for bar in body.end..last_ending.start { @early_endings.add(bar) }
  @next_bar = last_ending.end

  @route.repeats.push(Repeat {
    pass_starts,
    body_size: body.end - body.start,
    end: @route.visits.size,
  })

  @opened = none
}

// Reads a row of endings. If the row stops at a ':|', the last time through has an empty ending.
fn Player.read_endings(edit self, first: Sign, first_passes: [Count]) -> List<Ending> {
  var endings = List<Ending>(), start = first.at, passes = copy first_passes
  loop {
    close = @signs.pop_front() else fail first.mistake("an ending needs a ':|' or a ']' after it")
    if close.kind is not :close_repeat(none) | :close_ending {
      fail close.mistake("an ending has to close with a plain ':|' or a ']'")
    }

    if close.at == start { fail close.mistake("an ending needs at least one bar") }
    endings.push(Ending { passes, bars: Bars { start, end: close.at } })
    if close.kind is :close_ending { return endings }

    start = close.at
    if @signs.first() is some(Sign { kind: :open_ending(next_passes), at, .. }) and at == start {
      passes = next_passes
      _ = @signs.pop_front()
    } else {
      last_pass =
        Count.of(endings.sum(ending => ending.passes.size) + 1) else fail too_long(close.line)
      return endings + [Ending { passes: [last_pass], bars: Bars { start, end: start } }]
    }
  }
}

fn ending_of_each_pass(sign: Sign, endings: [Ending]) -> List<Bars> {
  by_pass = endings
    .flat_map(ending => ending.passes.map(pass => (pass, ending.bars)))
    .sorted_by(((pass, _)) => pass)
  for index, (pass, _) in by_pass {
    if pass != index + 1 {
      fail sign.mistake("the endings have to number each time through once")
    }
  }

  if endings.size < 2 or endings[endings.size - 1].passes != [by_pass.size] {
    fail sign.mistake("every ending closes with ':|', except the one for the last time through")
  }

  by_pass.map(((_, bars)) => bars)
}

fn too_long(line: Int) -> Mistake {
  Mistake { line, message: "the part plays more than {max_number.with_commas()} bars" }
}
