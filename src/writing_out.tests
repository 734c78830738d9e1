// Aligns two editions of two repeated sections. Each edition writes out the one that the other has
// signs for, and retypes its landmarks.
import ./align { align }
import ./concordance { Passage }
import ./helpers { quarters, timeline_of }

// It has four bars, and is played so many times.
data Section { names: List<Text>, times: Int, middle: Text = "" }

fn quoted(names: [Text]) -> Text { names.map(name => "\"{name}\" ").join("") }

fn Section.body(self) -> Text { "bars 2 {@middle} bars 2 " }

// So many of its names come before the '|:'.
fn Section.signed(self, outer: Int) -> Text {
  at = min(outer, @names.size)
  "{quoted(@names[..at])} |: {quoted(@names[at..])} {@body()} :| x{@times} "
}

fn Section.written_out(self) -> Text { (quoted(@names) + @body()).repeat(@times) }

// The first edition may have a coda as well, which has to be the only cut.
fn expect_no_cut(ours: Str, theirs: Str, times: Int) {
  coda = each("", "bars 5")
  first = timeline_of("time 1/4 {ours} \"Coda\" {coda}")
  second = timeline_of("time 1/4 {theirs} \"Coda\"")
  whole = quarters(0, 4 * times)
  expect align(first, second).passages[0] == Passage { kind: :paired, first: whole, second: whole }
}

test "writing out a repeat makes no cut, whatever its landmarks are called" {
  (name, other) = each(("A", "B"), ("B", "A"))
  first = Section { names: [name, other], times: each(2..=4), middle: each("", "\"{name}\"") }
  second = Section {
    names: if each(false, true) { [other, name] } else { [name] },
    times: each(2..=4),
  }

  expect_no_cut(
    first.signed(each(0..=2)) + second.written_out(),
    first.written_out() + second.signed(each(0..=2)),
    first.times + second.times,
  )
}
