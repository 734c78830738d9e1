// What's printed alike in every part of a piece, and so can be matched between two of them: a
// landmark, a change of meter or a repeat sign. Rests aren't, since each instrument has its own.
// Lists of signposts are in playing order.
import ./timeline { Span, Timeline }

// Two signposts can match if they have the same key.
pub data Signpost {
  key: Text,
  at: Int,            // If it marks a pickup, this is the downbeat after that.
  upbeat: Int = 0,    // the ticks in that pickup
  bar_size: Int = 0,  // the ticks in the bar that's played at `at`
  arrival: Arrival = :passed,

  // Which of the part's typed landmarks, changes of meter or repeats it comes from. Each kind is
  // counted from 0, in the order that they're first played.
  origin: Int = 0,
}

// Whether it's a return, an echo or any other pass, as passes.stet explains them. An echo is never
// equal to a pass, which `echoes.corrects` relies on.
pub type Arrival = passed | returned | echoed

pub fn Signpost.is_return(self) -> Bool { @arrival is :returned }

pub fn Signpost.start(self) -> Int { @at - @upbeat }

pub fn Signpost.at_start(self) -> Signpost { Signpost { ..self, at: @start(), upbeat: 0 } }

// Makes a signpost for the barline before the bar `index`, and any pickup that begins or ends
// there. That leaves out the opening upbeat, which edges.stet deals with.
pub fn with_pickup(part: Timeline, index: Int, take key: Text) -> Signpost {
  for beside in [index, index - 1] {
    if beside > 0 and part.bars.get(beside) is some(bar) and bar.is_pickup {
      return Signpost { key, at: bar.span.end, upbeat: bar.span.size() }
    }
  }

  Signpost { key, at: part.bars.get(index)?.span.start else part.span().end }
}

pub fn clamped(take post: Signpost, span: Span) -> Signpost {
  at = post.at.clamp(span.start, span.end)
  Signpost { ..post, at, upbeat: at - post.start().clamp(span.start, span.end) }
}

// Includes those at either end of the span.
pub fn within(signposts: [Signpost], span: Span) -> [Signpost] {
  later = signposts[signposts.partition_point(post => post.at < span.start)..]
  later[..later.partition_point(post => post.at <= span.end)]
}

pub fn at_moment(signposts: [Signpost], at: Int) -> [Signpost] {
  later = signposts[signposts.partition_point(post => post.at < at)..]
  later[..later.partition_point(post => post.at == at)]
}

pub fn is_among(signposts: [Signpost], key: Str, at: Int) -> Bool {
  at_moment(signposts, at).any(post => post.key == key)
}

pub fn with_keys_of(signposts: [Signpost], others: [Signpost]) -> List<Signpost> {
  keys = Set.of(others.map(other => other.key))
  signposts.filter(signpost => keys.has(signpost.key))
}
