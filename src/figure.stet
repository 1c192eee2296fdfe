// A chance as it's printed: rounded up to three digits.
part proofs/figure

import big { Integer, power }
import ./bounds { Bounds }
import ./ratio { Ratio }

// It stands for digits / 100 / 10^places, so 5.20e-9 has the digits 520 and 9 places.
pub data Figure { digits: u16, places: u16 } where 100 <= digits <= 999, places > 0 or digits == 100

const largest = Figure { digits: 100, places: 0 }

pub fn Figure.text(self) -> Text {
  "{@digits / 100}.{(@digits % 100).zero_pad(2)}e{-Int(@places)}"
}

// A higher figure has a higher level, and every level is above 0.
pub fn Figure.level(self) -> Int { 1000 * (Int(u16.max_value()) - @places) + @digits }

// Returns the figure for a chance that's above 0, or none if its bounds are too far apart to say.
//
// The figure mustn't depend on how close the bounds happen to be, or a lower chance could get a
// higher one. But bounds on a chance that equals a figure might straddle it however close they got.
// So each chance is first raised by one part in 2^80, using a fraction whose numerator is a prime
// above any total of shares. No chance then equals a figure, and close enough bounds always agree.
pub fn Figure.of(chance: Bounds) -> Figure? {
  claim if result is some(figure) { figure.is_for(chance.exact) }

  if chance.low.sign() <= 0 { return none }

  raised = Integer.from_i128(prime)
  unit = Integer.from_i128(under_prime).shl(chance.bits)
  figure = rounded_up(chance.high.mul(raised), unit)
  if rounded_up(chance.low.mul(raised), unit) != figure { return none }
  proof both_bounds_agree(
    figure,
    chance.exact,
    chance.low.value(),
    chance.high.value(),
    power(2, chance.bits),
  )
  figure
}

const prime = i128.max_value()
const under_prime = prime - (1 << 47)

pub spec fn Figure.is_for(self, chance: Ratio) -> Bool {
  chance.bottom > 0 and @rounds_up(chance.scaled(prime).over(under_prime))
}

// The figure isn't below the number, unless it's the largest, and the one before it is below.
spec fn Figure.rounds_up(self, number: Ratio) -> Bool {
  (self == largest or number.is_at_most(@value())) and not number.is_at_most(@value_before())
}

pub spec fn Figure.value(self) -> Ratio { Ratio { top: @digits, bottom: power(10, @places + 2) } }

spec fn Figure.value_before(self) -> Ratio {
  Ratio {
    top: if @digits == 100 { 999 } else { 10 * (@digits - 1) },
    bottom: power(10, @places + 3),
  }
}

// No figure is below its chance, however tiny that is.
pub proof fn is_never_below(figure: Figure, chance: Ratio) {
  require figure.is_for(chance), chance.is_at_most(Ratio.whole(1))
  claim chance.is_at_most(figure.value())
}

// A lower chance never gets a higher figure, and equal chances get the same one.
pub proof fn keeps_order(a: Figure, lower: Ratio, b: Figure, higher: Ratio) {
  require a.is_for(lower), b.is_for(higher), lower.is_at_most(higher)
  claim a.level() <= b.level()

  if b.level() < a.level() {
    (x, y) = (lower.scaled(prime).over(under_prime), higher.scaled(prime).over(under_prime))
    lower_level_is_before(b, a)
    at_most_is_an_order(x, y, b.value())
    at_most_is_an_order(x, b.value(), a.value_before())
  }
}

// Returns the lowest figure that isn't below the fraction, or else the largest.
fn rounded_up(numerator: Integer, denominator: Integer) -> Figure {
  require numerator.sign() > 0, denominator.sign() > 0
  claim result.rounds_up(Ratio { top: numerator.value(), bottom: denominator.value() })

  // This guess is never too high, since a bit is worth more than 0.3 digits.
  zeros = denominator.magnitude.bit_length() - numerator.magnitude.bit_length() - 1
  var places = max(zeros, 0) * 3 / 10
  var scaled = numerator.mul(Integer.from_int(10).pow(places + 2))
  proof guess_is_low(
    numerator.value(),
    numerator.magnitude.bit_length(),
    denominator.value(),
    denominator.magnitude.bit_length(),
    places,
  )
  while scaled.mul_int(10).compare(denominator.mul_int(999)) <= 0 {
    invariant places >= 0 and scaled.value() == numerator.value() * power(10, places + 2)
    invariant places == 0 or scaled.value() <= 999 * denominator.value()

    scaled = scaled.mul_int(10)
    places += 1
  }

  if places == 0 { return largest }
  digits = scaled.div_rounded(denominator, :ceiling)?.to_int() else panic("it has three digits")
  Figure { digits: u16(digits), places: u16(places) }
}
