// The link's error rate: the chance that each bit flips.
import big { Integer }

// The rate is exactly numerator / denominator, and `text` is how it was typed.
pub type Rate {
  pub readonly text: Text,
  pub readonly numerator: Integer,
  pub readonly denominator: Integer,
}

// The lowest rate is 1e-18.
const lowest_exponent = -18

// Returns none unless it's a decimal number from 1e-18 to 0.5, as in 0.001 or 2.5e-7.
pub fn Rate.parse(text: Str) -> Rate? {
  lowered = text.lower_ascii()
  (mantissa, exponent) = lowered.cut('e')
  (whole, point) = mantissa.cut('.')
  fraction = point else ""
  digits = whole + fraction
  numerator = (try big.Nat.parse_decimal(digits, digits.size)).to_integer()

  // This refuses a wild exponent before it's used as a power.
  places = try fraction.size.checked_sub(try (exponent else "0").to_int())
  if places < 0 or places > digits.size - lowest_exponent { return none }

  ten = Integer.from_int(10)
  denominator = ten.pow(places)
  if numerator.mul(ten.pow(-lowest_exponent)).compare(denominator) < 0 { return none }
  if numerator.mul_int(2).compare(denominator) > 0 { return none }
  Rate { text, numerator, denominator }
}
