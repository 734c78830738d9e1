// Two parts that have been aligned.
import ./align
import ./concordance { Concordance, Passage }
import ./timeline { PlayedBar, Span, Timeline }

pub data Editions { first: Timeline, second: Timeline, concordance: Concordance }

pub fn Editions.new(take first: Timeline, take second: Timeline) -> Editions {
  concordance = align.align(first, second)
  Editions { first, second, concordance }
}

// Splits a span within a paired passage at the seams of both parts.
pub fn Editions.split(
  self,
  passage: Passage,
  span: Span,
  is_seam: fn(PlayedBar, PlayedBar) -> Bool,
) -> List<Span> {
  shift = passage.second.start - passage.first.start
  span.split_at(
    @first.seams(span, is_seam)
      + @second.seams(passage.in_second(span), is_seam).map(tick => tick - shift)
  )
}
