import ./helpers { quarters, timeline_of }

test "names bars, beats and times through" {
  minuet = timeline_of("time 3/4 |: pickup 1/4 bars 7 bar 2/4 :| pickup 1/4 bars 4")
  expect span_text(minuet, quarters(0, 1)) == "0 beat 3 (1st time)"
  expect span_text(minuet, quarters(1, 22)) == "1-7 (1st time)"
  expect span_text(minuet, quarters(46, 48)) == "8 beats 1-2 (2nd time)"
  expect span_text(minuet, quarters(48, 54)) == "8 beat 3 to 10 beat 2"
  expect span_text(minuet, quarters(49, 52)) == "9"
  expect span_text(minuet, quarters(19, 28)) == "7 (1st time) to 1 (2nd time)"
}

test "counts beats in the meter's own unit, with exact fractions" {
  expect span_text(timeline_of("time 6/8 bar"), quarters(1, 3)) == "1 beats 3-6"
  triplet = timeline_of("time 2/4 pickup 1/12 bar 5/12")
  expect span_text(triplet, triplet.bars[0].span) == "0 beat 2+2/3"
  expect span_text(triplet, triplet.bars[1].span) == "1 beat 1 to before beat 2+2/3"
}

test "a first ending says that it's the first time" {
  part = timeline_of("time 1/4 bar [1 bar :| [2 number 2 bar ]")
  expect part.bars.map(bar => span_text(part, bar.span))
    == ["1 (1st time)", "2a (1st time)", "1 (2nd time)", "2b (2nd time)"]
}

test "says how far into a long rest a place is" {
  part = timeline_of("time 1/4 bar rest 12 bars 2")
  expect rest_text(part, quarters(0, 3)) is none
  expect rest_text(part, quarters(1, 13)) == "12-bar rest"
  expect rest_text(part, quarters(1, 14)) is none
  expect rest_text(part, quarters(5, 6)) == "bar 5 of the 12-bar rest"
  expect rest_text(part, quarters(1, 4)) == "bars 1-3 of the 12-bar rest"
  expect rest_text(part, quarters(5, 15)) == "from bar 5 of the 12-bar rest"
}

expect [1, 2, 3, 4, 11, 12, 21, 113].map(ordinal).join(" ")
  == "1st 2nd 3rd 4th 11th 12th 21st 113th"
