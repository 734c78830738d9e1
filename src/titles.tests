// Aligns two editions of a made-up set of variations, of which the second may lack some, and the da
// capo. Each player types a title before its '|:' or after it, or leaves that sign out.
import ./align { align }
import ./helpers { quarter, quarters, timeline_of }
import ./timeline { Span }

type Few = u8 where 1 <= it <= 3
type TitlePlace = before_sign | after_sign | with_no_sign

data Variation { bars: Few, times: Few, places: [TitlePlace; 2], is_shared: Bool }
type Variations = List<Variation> where 1 <= it.size <= 4

// If there's an upbeat, each edition has its signs before it or after it.
data Work { variations: Variations, has_da_capo: [Bool; 2], repeats_upbeat: [Bool; 2]? }

fn Work.text(self, edition: Int) -> Text {
  var text = "time 2/4", needs_sign = false
  repeats_upbeat = @repeats_upbeat.map(it => it[edition])
  for id, Variation { bars, times, places, is_shared } in @variations {
    if edition == 1 and not is_shared and id > 0 { continue }
    (title, place) = ("\"Var. {id}\"", places[edition])
    (pickup, last) = if repeats_upbeat is none { ("", "bar") } else { ("pickup 1/4", "bar 1/4") }
    if times == 1 {
      text.add(" {title} {pickup} bars {bars} {last}")
    } else if repeats_upbeat == false {
      start = if place is :before_sign { "{title} {pickup} |:" } else { "{pickup} |: {title}" }
      text.add(
        " {start} bars {bars} [{if times == 2 { "1" } else { "1,2" }} bar :| [{times} {last} ]"
      )
    } else {
      sign = if place is :with_no_sign and not needs_sign { "" } else { "|:" }
      start = if place is :before_sign { "{title} |:" } else { "{sign} {title}" }
      text.add(" {start} {pickup} bars {bars} {last} :| x{times}")
    }

    needs_sign = times == 1
  }

  if @has_da_capo[edition] { text + " da-capo" } else { text }
}

// Moves each title before its sign, if the other edition has it there.
fn Work.typed_alike(self) -> Work {
  var variations: List<Variation> = @variations
  for id, edit variation in variations {
    if (variation.is_shared or id == 0) and variation.places.any(it => it is :before_sign) {
      variation.places = [:before_sign, :before_sign]
    }
  }

  Work { ..self, variations }
}

test "a title before one part's '|:' gives the same table, wherever the other types it" (
  work: Work,
) {
  alike = work.typed_alike()
  (first, second) = each((0, 1), (1, 0))
  found = align(timeline_of(work.text(first)), timeline_of(work.text(second)))
  expected = align(timeline_of(alike.text(first)), timeline_of(alike.text(second)))
  expect found.passages == expected.passages
}

test "the one variation that's kept is never paired with another, however its repeat is typed" {
  (before, after) = (each(1..=4), each(1..=4))
  signed = [`"B" |: bars 2 :|`, `|: "B" bars 2 :|`]
  (ours, theirs) = (each(signed[..] + [`"B" bars 4`]), each(signed))
  full = timeline_of("time 1/4 bar \"A\" bars {before} {ours} \"C\" bars {after}")
  passages = align(full, timeline_of("time 1/4 bar {theirs}")).passages
  kept = Span { start: quarter * (1 + before), end: full.span().end - quarter * after }
  expect passages.all(
    it => it.kind is not :paired or it.first == quarters(0, 1) or kept.contains(it.first)
  )
}
