// Lists the bar numbers in playing order, with a ' for each time through after the first.
fn played(text: Str) -> Text {
  typed = part.parse("time 4/4 {text}", "")
  route = unfold(typed) catch e { return e.message }
  route.visits
    .map(visit => typed.bars[visit.bar].label.text() + "'".repeat(visit.time - 1))
    .join(" ")
}

test "plays a repeat as often as it says" {
  expect played("bar |: bars 2 :| bar") == "1 2 3 2' 3' 4"
  expect played("|: bar :| x3") == "1 1' 1''"
  expect played("|: bar :|: rest 2 :|") == "1 1' 2 3 2' 3'"
}

test "a lone ':|' goes back to the top, or to the end of the last repeat" {
  expect played("bars 2 :| bar :|") == "1 2 1' 2' 3 3'"
}

test "takes each ending on its own time through" {
  expect played("|: bar [1 bars 2 :| [2 bar ] bar") == "1 2 3 1' 4' 5"
  expect played("|: bar [1,3 bar :| [2 bar :| [4 bar ]") == "1 2 1' 3' 1'' 2'' 1''' 4'''"
  expect played("|: bar [1 bar :| bar") == "1 2 1' 3"
}

test "a da capo leaves out repeats and first endings, and counts as another time through" {
  expect played("|: bar [1 bar :| [2 bar ] fine |: bar :| da-capo") == "1 2 1' 3' 4 4' 1'' 3''"
  expect played("bars 2 da-capo") == "1 2 1' 2'"
  expect played("bar fine bar da-capo bar da-capo") == "1 2 1' 3 1''"
}

test "a da capo may end just after a repeat that has only a first ending" {
  expect played("|: bar [1 bar :| da-capo") == "1 2 1' 1''"
  expect played("|: bar [1 bar :| fine bar da-capo") == "1 2 1' 3 1''"
}

test "a dal segno goes on to the coda" {
  expect played("bar segno bar to-coda bar dal-segno bar") == "1 2 3 2' 4"
}

test "refuses a da capo that a player couldn't follow" {
  expect played("|: bar da-capo :|") == "a da capo or dal segno can't be inside a repeat"
  expect played("bar [1 bar {each("fine :| [2 bar ]", ":| fine [2 bar ]", "fine :| bar")} da-capo")
    == "its 'segno', 'fine' or 'to-coda' is in an ending that isn't played again"
}

test "records where each pass starts" {
  route = unfold(part.parse("time 4/4 bar |: bars 3 [1 bars 2 :| [2 bar ]", ""))
  expect route.repeats == [Repeat { pass_starts: [1, 6], body_size: 3, end: 10 }]
}

test "refuses signs that a player couldn't follow" {
  expect played("|: bar") == "this '|:' has no ':|'"
  expect played("|: bar |: bar :| :|") == "a repeat can't begin inside another"
  expect played("bar |: :|") == "there are no bars to repeat"
  expect played("bar ]") == "this ']' has no ending to close"
  expect played("bar [1 bar :| [2 bar") == "an ending needs a ':|' or a ']' after it"
  expect played("bar [1 bar :| x3") == "an ending has to close with a plain ':|' or a ']'"
  expect played("bar [1 :|") == "an ending needs at least one bar"
  expect played(each("bar [1 bar :| [3 bar ]", "bar [1 bar :| [1 bar ]", "bar [2 bar :|"))
    == "the endings have to number each time through once"
  expect played(each("bar [1 bar ]", "bar [2 bar :| [1 bar ]", "bar [1 bar :| [2,3 bar ]"))
    == "every ending closes with ':|', except the one for the last time through"
}

test "refuses a part that's too long to hold" {
  expect played("bars 1000 :| x1000000") == "the part plays more than 1,000,000 bars"
}
