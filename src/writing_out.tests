// Aligns two editions of two repeated sections. Each edition writes out the one that the other has
// signs for, and retypes its landmarks.
import ./align { align }
import ./concordance { Passage }
import ./helpers { quarters, timeline_of }

// It has four bars, and is played so many times.
data Section { names: List<Text>, times: Int, middle: Text = "" }

fn quoted(names: [Text]) -> Text { names.map(name => "\"{name}\" ").join("") }

fn Section.body(self) -> Text { "bars 2 {@middle} bars 2 " }

// So many of its names come before the '|:'.
fn Section.signed(self, outer: Int) -> Text {
  at = min(outer, @names.size)
  "{quoted(@names[..at])} |: {quoted(@names[at..])} {@body()} :| x{@times} "
}

fn Section.written_out(self) -> Text { (quoted(@names) + @body()).repeat(@times) }

// The first edition may have an introduction or a coda as well, which have to be the only cuts.
fn expect_no_cut(ours: Str, theirs: Str, times: Int) {
  (start, coda) = (each(0, 5), each("", "bars 5"))
  first = timeline_of("time 1/4 {"bar ".repeat(start)} \"Go\" {ours} \"Coda\" {coda}")
  second = timeline_of("time 1/4 \"Go\" {theirs} \"Coda\"")
  shared = Passage {
    kind: :paired,
    first: quarters(start, start + 4 * times),
    second: second.span(),
  }

  expect align(first, second).passages.has(shared)
}

test "writing out a repeat makes no cut, whatever its landmarks are called" {
  (name, other) = each(("A", "B"), ("B", "A"))
  first = Section { names: [name, other], times: each(2..=4), middle: each("", "\"{name}\"") }
  second = Section {
    names: if each(false, true) { [other, name] } else { [name] },
    times: each(2..=4),
  }

  expect_no_cut(
    first.signed(each(0..=2)) + second.written_out(),
    first.written_out() + second.signed(each(0..=2)),
    first.times + second.times,
  )
}

test "writing out a repeat makes no cut, if that form keeps some repeat signs of its own" {
  (first, second) =
    (Section { names: ["A"], times: each(2..=4) }, Section { names: ["A"], times: each(2..=4) })
  expect_no_cut(
    first.signed(each(0, 1)) + second.partly_written_out(),
    first.partly_written_out() + second.signed(each(0, 1)),
    first.times + second.times,
  )
}

// It has signs for its first two bars, or for all but one of its times through.
fn Section.partly_written_out(self) -> Text {
  (once, rest) = (Section { ..self, times: 1 }, Section { ..self, times: @times - 1 })
  if each(false, true) or rest.times == 1 {
    return "{quoted(@names)} |: bar :| bars 2 ".repeat(@times)
  }

  texts = (once.written_out(), rest.signed(1))
  each(texts.0 + texts.1, texts.1 + texts.0)
}

test "writing out a repeat makes no cut, if a landmark is just before its ':|' or its endings" {
  (our_signs, their_bars, first) = with_a_last_landmark()
  (their_signs, our_bars, second) = with_a_last_landmark()
  expect_no_cut(our_signs + our_bars, their_bars + their_signs, first + second)
}

// Returns a repeat with its signs and written out, and how often it's played.
fn with_a_last_landmark() -> (Text, Text, Int) {
  (name, times) = (each("", `"rit."`), each(2, 3))
  (bar, close) = each(
    ("", ":| x{times}"),
    ("bar", "[{if times == 2 { "1" } else { "1,2" }} bar :| [{times} bar ]"),
  )

  body = "bars {if bar.is_empty() { 4 } else { 3 }} \"rit.\""
  ("{name} |: {body} {close} ", "{name} {body} {bar} ".repeat(times), times)
}
