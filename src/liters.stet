// Writes amounts of water as exact fractions of a liter.

// The amount `whole + numerator / denominator`.
data Liters { whole: Int, numerator: Int, denominator: Int }

fn in_liters(milliliters: Int) -> Liters {
  require milliliters >= 0
  claim 0 <= result.numerator < result.denominator

  // Nothing is rounded.
  claim (result.whole * result.denominator + result.numerator) * 1000
    == milliliters * result.denominator

  rest = milliliters % 1000
  common = rest.gcd(1000)
  Liters { whole: milliliters / 1000, numerator: rest / common, denominator: 1000 / common }
}

// Returns a mixed number in its lowest terms, with no unit.
pub fn text(milliliters: Int) -> Text {
  require milliliters >= 0

  Liters { whole, numerator, denominator } = in_liters(milliliters)
  if numerator == 0 { return "{whole}" }

  digits = if whole == 0 { "" } else { "{whole}" }
  match (numerator, denominator) {
    (1, 4) => "{digits}¼"
    (1, 2) => "{digits}½"
    (3, 4) => "{digits}¾"
    else => "{digits} {numerator}/{denominator}".trim()
  }
}

expect [0, 45_000].map(amount => text(amount)) == ["0", "45"]
expect [250, 40_500, 123_750].map(amount => text(amount)) == ["¼", "40½", "123¾"]
expect [1, 2_600].map(amount => text(amount)) == ["1/1000", "2 3/5"]
