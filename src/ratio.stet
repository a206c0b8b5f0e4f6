// The ratio of scores for to scores against, which football calls a club's percentage.
import ./season { Total }

// A denominator of 0 stands for a ratio above all others.
pub data Ratio { numerator: Total, denominator: Total } where numerator > 0 or denominator > 0

pub fn Ratio.new(score_for: Total, score_against: Total) -> Ratio {
  if score_for == 0 and score_against == 0 { return Ratio { numerator: 1, denominator: 1 } }
  Ratio { numerator: score_for, denominator: score_against }
}

pub fn Ratio.is_above(self, other: Ratio) -> Bool {
  claim result == (@numerator * other.denominator > other.numerator * @denominator)

  i128(@numerator) * other.denominator > i128(other.numerator) * @denominator
}

// For display only, since it's rounded.
pub fn Ratio.percentage(self) -> Text {
  if @denominator == 0 { return "∞" }
  hundredths = (i128(@numerator) * 20_000 + @denominator) / (i128(@denominator) * 2)
  "{hundredths / 100}.{Int(hundredths % 100).zero_pad(2)}"
}

// Sorting needs this: if a is above c, then any b is below a or above c.
pub proof fn ratios_are_ordered(a: Ratio, b: Ratio, c: Ratio) {
  claim if a.is_above(c) { a.is_above(b) or b.is_above(c) }
}

expect Ratio(2, 3).percentage() == "66.67"
expect Ratio(801, 800).percentage() == "100.13"
expect Ratio(0, 7).percentage() == "0.00"
expect Ratio(7, 0).percentage() == "∞"
expect Ratio(0, 0).percentage() == "100.00"

test "ratios that are the same as floats are told apart" {
  n = 1 << 60
  expect Ratio(n + 1, n).is_above(Ratio(n + 2, n + 1))
  expect not Ratio(n + 2, n + 1).is_above(Ratio(n + 1, n))
}

test "conceding nothing beats every ratio, and ties with itself" {
  expect Ratio(1, 0).is_above(Ratio(1000, 1))
  expect not Ratio(9, 0).is_above(Ratio(1, 0))
}
