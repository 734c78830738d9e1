// Spans that may lie over each other, as the times through a repeat do on the page. This only
// serves `--once`, through every_time.stet and page.stet.
import ./timeline { Span, Tick }

// From `at` to the next edge, the spans lie `depth` deep. They have `ticks_before` it in all.
data Edge { at: Tick, depth: Int, ticks_before: Tick }

pub type Layers { edges: List<Edge> }

// The spans' sizes have to add up to a Tick.
pub fn Layers.new(spans: [Span]) -> Layers {
  steps = spans.map(span => (span.start, 1)) + spans.map(span => (span.end, -1))
  var edges = List<Edge>(), edge = Edge { at: 0, depth: 0, ticks_before: 0 }
  for (at, step) in steps.sorted() {
    if at > edge.at { edges.push(edge) }
    edge = Edge { at, depth: edge.depth + step, ticks_before: edge.ticks_up_to(at) }
  }

  edges.push(edge)
  Layers { edges }
}

// Adds up how much each of the spans has within this one.
pub fn Layers.ticks_in(self, span: Span) -> Int {
  @ticks_up_to(span.end) - @ticks_up_to(span.start)
}

fn Layers.ticks_up_to(self, tick: Tick) -> Tick {
  @edges[@edges.partition_point(edge => edge.at <= tick) - 1].ticks_up_to(tick)
}

fn Edge.ticks_up_to(self, tick: Tick) -> Tick { @ticks_before + @depth * (tick - @at) }
