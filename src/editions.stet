// Two parts that have been aligned.
import ./agreed { Agreed }
import ./align
import ./concordance { Concordance, Passage, follow_on }
import ./places { is_jump }
import ./timeline { PlayedBar, Span, Timeline }

pub type Editions {
  pub readonly first: Timeline,
  pub readonly second: Timeline,
  pub readonly concordance: Concordance,
}
  // A tick is the same length in both parts, so equal ticks are equal beats.
  claim @first.quarter == @second.quarter
  claim @concordance.ends() == (@first.span().end, @second.span().end)

pub fn Editions.new(
  take first: Timeline,
  take second: Timeline,
  agreed: Agreed = Agreed.nothing(),
) -> Editions {
  proved require first.quarter == second.quarter
  claim agreed.holds_in(result.concordance)

  concordance = align.align(first, second, agreed)
  Editions { first, second, concordance }
}

// Whether neither player jumps, or changes their time through, within the passage.
pub spec fn Editions.is_one_time_through(self, passage: Passage) -> Bool {
  @first.is_one_time_through(passage.first) and @second.is_one_time_through(passage.second)
}

// Splits a paired passage wherever either part jumps, and at the barlines that `is_seam` accepts.
pub fn Editions.split(
  self,
  passage: Passage,
  is_seam: fn(PlayedBar, PlayedBar) -> Bool,
) -> List<Passage> {
  proved require passage.kind is :paired and passage.first.size() == passage.second.size()
  claim follow_on(
    result,
    (passage.first.start, passage.second.start),
    (passage.first.end, passage.second.end),
  )

  claim every tick in passage.first.start..passage.first.end {
    any row in result { row.first.has(tick) }
  }

  claim every row in result { row.is_paired_within(passage) and @is_one_time_through(row) }

  ours = @first.seams(passage.first, (before, bar) => is_jump(before, bar) or is_seam(before, bar))
  theirs =
    @second.seams(passage.second, (before, bar) => is_jump(before, bar) or is_seam(before, bar))
  shift = passage.second.start - passage.first.start
  passage.first.split_at(ours + theirs.map(tick => tick - shift))
    .map(span => Passage { kind: :paired, first: span, second: passage.in_second(span) })
}
