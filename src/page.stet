// A part as it's printed. On the page, ticks count each bar once, however often it's played. This
// only serves `--once`, through every_time.stet.
import ./layers { Layers }
import ./places { is_jump }
import ./timeline { Span, Tick, Timeline }

pub type Page {
  starts: List<Tick>,  // where each printed bar begins
  played: Layers,
}

pub fn Page.new(part: Timeline) -> Page {
  var sizes = List<Tick>()
  for bar in part.bars {
    sizes.grow_to(bar.printed + 1, 0)
    sizes[bar.printed] = bar.span.size()
  }

  var starts = List<Tick>(), start: Tick = 0
  for size in sizes {
    starts.push(start)
    start += size
  }

  runs = part.span().split_at(part.seams(part.span(), is_jump))
  played = Layers(runs.map(run => locate(part, starts, run)))
  Page { starts, played }
}

// Returns where a span of the part is on its page. The player mustn't jump within the span.
pub fn Page.locate(self, part: Timeline, span: Span) -> Span { locate(part, @starts, span) }

fn locate(part: Timeline, starts: [Tick], span: Span) -> Span {
  bar = part.bar_at(span.start)
  start = starts[bar.printed] + (span.start - bar.span.start)
  Span { start, end: start + span.size() }
}

// Returns how long the player spends on a span of the page, over all the times through.
pub fn Page.ticks_played(self, on_page: Span) -> Int { @played.ticks_in(on_page) }
