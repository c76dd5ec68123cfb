// Writes probabilities for people to read, to three significant digits.

// Gives "1 in 2,380" or "1 in 4.5 million".
pub fn one_in(probability: F64) -> Text {
  require probability > 0.0

  (digits, exponent) = significant(1.0 / probability)
  match exponent {
    0..=5 => "1 in {plain(digits, exponent)}"
    6..=8 => "1 in {plain(digits, exponent - 6)} million"
    9..=11 => "1 in {plain(digits, exponent - 9)} billion"
    else => "1 in {scientific(digits, exponent)}"
  }
}

// Gives "1 in 500 to 1 in 20", or just one of them if they'd read the same.
pub fn range(low: F64, high: F64) -> Text {
  if one_in(low) == one_in(high) { one_in(low) } else { "{one_in(low)} to {one_in(high)}" }
}

// Gives "53%" or "under 1%", for a part of a whole.
pub fn share(part: F64) -> Text {
  if part < 0.01 { "under 1%" } else { "{(part * 100.0).to_fixed(0)}%" }
}

// Gives "0.042%", or "4.2 × 10⁻⁹" where a percentage would have too many zeros to count.
pub fn percent(probability: F64) -> Text {
  if probability <= 0.0 { return "0%" }
  (digits, exponent) = significant(probability)
  if exponent < -7 { scientific(digits, exponent) } else { "{plain(digits, exponent + 2)}%" }
}

// Gives "2.5×" or "1,200×", for a ratio between two probabilities.
pub fn times(ratio: F64) -> Text {
  require ratio > 0.0

  (digits, exponent) = significant(ratio)
  "{plain(digits, exponent)}×"
}

// Rounds a positive number to three digits and a power of ten, so that 2,384 gives (238, 3).
fn significant(number: F64) -> (Int, Int) {
  exponent = number.log10().floor().to_int_clamped(-300, 300)
  digits = (number / F64.from_decimal(1, exponent - 2)).round().to_int_clamped(100, 1_000)
  if digits == 1_000 { (100, exponent + 1) } else { (digits, exponent) }
}

fn plain(digits: Int, exponent: Int) -> Text {
  F64.from_decimal(digits, exponent - 2).without_exponent().with_commas()
}

const raised_digits: List<Text> = ["⁰", "¹", "²", "³", "⁴", "⁵", "⁶", "⁷", "⁸", "⁹"]

fn scientific(digits: Int, exponent: Int) -> Text {
  var power = ""
  for sign in "{exponent}".chars {
    power += if sign.to_digit(10) is some(digit) { raised_digits[digit] } else { "⁻" }
  }

  "{plain(digits, 0)} × 10{power}"
}
