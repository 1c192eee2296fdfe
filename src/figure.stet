// A chance as it's printed: rounded up to three digits.
import big { Integer }
import ./bounds { Bounds }

// It stands for digits / 100 / 10^places, so 5.20e-9 has the digits 520 and 9 places.
pub data Figure { digits: u16, places: u16 } where 100 <= digits <= 999, places > 0 or digits == 100

const largest = Figure { digits: 100, places: 0 }

pub fn Figure.text(self) -> Text {
  "{@digits / 100}.{(@digits % 100).zero_pad(2)}e{-Int(@places)}"
}

// A higher figure has a higher level, and every level is above 0.
pub fn Figure.level(self) -> Int { 1000 * (Int(u16.max_value()) - @places) + @digits }

// Returns the figure for a chance that's above 0, or none if its bounds are too far apart to say.
//
// The figure mustn't depend on how close the bounds happen to be, or a lower chance could get a
// higher one. But bounds on a chance that equals a figure might straddle it however close they got.
// So each chance is first raised by one part in 2^80, using a fraction whose numerator is a prime
// above any total of shares. No chance then equals a figure, and close enough bounds always agree.
pub fn Figure.of(chance: Bounds) -> Figure? {
  if chance.low.sign() <= 0 { return none }

  raised = Integer.from_i128(prime)
  unit = Integer.from_i128(prime - (1 << 47)).shl(chance.bits)
  figure = rounded_up(chance.high.mul(raised), unit)
  if rounded_up(chance.low.mul(raised), unit) == figure { figure } else { none }
}

const prime = i128.max_value()

// Returns the lowest figure that isn't below the fraction, or else the largest.
fn rounded_up(numerator: Integer, denominator: Integer) -> Figure {
  require numerator.sign() > 0, denominator.sign() > 0

  // This guess is never too high, since a bit is worth more than 0.3 digits.
  zeros = denominator.magnitude.bit_length() - numerator.magnitude.bit_length() - 1
  var places = max(zeros, 0) * 3 / 10
  var scaled = numerator.mul(Integer.from_int(10).pow(places + 2))
  while scaled.mul_int(10).compare(denominator.mul_int(999)) <= 0 {
    scaled = scaled.mul_int(10)
    places += 1
  }

  if places == 0 { return largest }
  digits = scaled.div_rounded(denominator, :ceiling)?.to_int() else panic("it has three digits")
  Figure { digits: u16(digits), places: u16(places) }
}
