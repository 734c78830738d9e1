test "reads a fraction as it was typed" {
  expect parse("6/8") == Fraction { top: 6, bottom: 8 }
  expect parse(each("", "3", "3/", "/4", "0/4", "3/0", "-3/4", "3/4/5", "1/1000001")) is none
}

test "three triplet eighths are exactly a quarter" {
  grid = common_grid([4, 12, 8])
  expect grid == 24
  expect 3 * Fraction { top: 1, bottom: 12 }.of(grid) == Fraction { top: 1, bottom: 4 }.of(grid)
}

test "a common grid measures both of its fractions" (a: Fraction, b: Fraction) {
  grid = common_grid([a.bottom, b.bottom])
  expect (a.of(grid) < b.of(grid)) == a.is_less_than(b)
}

test "what can't be counted exactly is refused" {
  expect Fraction { top: 1, bottom: 3 }.of(4) fails Uncountable {}
  expect common_grid([999_983, 999_979, 999_961, 999_959]) fails Uncountable {}
}

expect [mixed_text(0, 4), mixed_text(12, 4), mixed_text(2, 4), mixed_text(14, 4)]
  == ["0", "3", "1/2", "3+1/2"]
