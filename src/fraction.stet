// Exact fractions, and the grid of ticks that lets the rest of the program count in integers.

// Every number that's typed is in this range, so that a slip of the finger can't fill the memory.
pub const max_number = 1_000_000

pub type Count = Int where 1 <= it <= max_number
pub type Positive = Int where it >= 1

// It's kept as it was typed, because 6/8 and 3/4 are different time signatures.
pub data Fraction { top: Count, bottom: Count }

// A length or a grid that's too large to count exactly.
pub data Uncountable {}

pub fn parse_count(text: Str) -> Count? { Count.of(try text.parse_digits(10)) }

// Reads a fraction such as "3/4".
pub fn parse(text: Str) -> Fraction? {
  (top, bottom) = text.cut('/')
  Fraction { top: try parse_count(top), bottom: try parse_count(try bottom) }
}

pub fn Fraction.is_less_than(self, other: Fraction) -> Bool {
  @top * other.bottom < other.top * @bottom
}

pub fn Fraction.is_sum_of(self, a: Fraction, b: Fraction) -> Bool {
  @top * a.bottom * b.bottom == (a.top * b.bottom + b.top * a.bottom) * @bottom
}

pub fn Fraction.has_room_for(self, a: Fraction, b: Fraction) -> Bool {
  @top * a.bottom * b.bottom >= (a.top * b.bottom + b.top * a.bottom) * @bottom
}

// Returns this fraction of a length in ticks. It fails sooner than round.
pub fn Fraction.of(self, ticks: Positive) -> Positive {
  claim if succeeds { result * @bottom == ticks * @top }
  claim if ticks % @bottom == 0 and ticks * @top <= Int.max_value() { succeeds }

  if ticks % @bottom != 0 { fail Uncountable {} }
  (ticks / @bottom).checked_mul(@top) else fail Uncountable {}
}

// Returns the least number of ticks that each of the divisors divides.
pub fn common_grid(divisors: [Count]) -> Positive {
  var grid: Positive = 1
  for divisor in divisors {
    grid = grid.checked_mul(divisor / grid.gcd(divisor)) else fail Uncountable {}
  }

  grid
}

// Writes top/bottom in lowest terms, as "3", "1/2" or "3+1/2".
pub fn mixed_text(top: Int, bottom: Positive) -> Text {
  require top >= 0

  whole = top / bottom
  rest = top % bottom
  if rest == 0 { return "{whole}" }
  common = rest.gcd(bottom)
  part = "{rest / common}/{bottom / common}"
  if whole == 0 { part } else { "{whole}+{part}" }
}
