fn whole(number: Int) -> Integer { Integer.from_int(number) }

fn Bounds.holds(self, numerator: Integer, denominator: Integer) -> Bool {
  scaled = numerator.shl(@bits)
  @low.mul(denominator).compare(scaled) <= 0 and scaled.compare(@high.mul(denominator)) <= 0
}

fn Bounds.is_within(self, units: Int) -> Bool { @high.sub(@low).compare(whole(units)) <= 0 }

type Divisor = Int where 1 <= it <= 1000

test "each answer is between its bounds" (a: u8, b: Divisor, c: u8, d: Divisor, bits: u8) {
  x = Bounds.of_ratio(whole(a), whole(b), bits)
  y = Bounds.of_ratio(whole(c), whole(d), bits)
  expect x.holds(whole(a), whole(b)) and x.is_within(1)
  expect x.plus(y).holds(whole(a * d + c * b), whole(b * d))
  expect x.minus(y).holds(whole(a * d - c * b), whole(b * d))
  expect x.times(y).holds(whole(Int(a) * c), whole(b * d))
  expect x.minus(y)
    .scaled(whole(c))
    .over(whole(d))
    .holds(whole((a * d - c * b) * c), whole(b * d * d))
  expect x.times_power(y, a).holds(whole(c).pow(a).mul_int(a), whole(d).pow(a).mul_int(b))
}

test "a fraction's power loses only a few units for each factor" (a: Divisor, exponent: u16) {
  fraction = Bounds.of_ratio(whole(a), whole(a + 1), 100)
  expect Bounds.of_int(1, 100).times_power(fraction, exponent).is_within(4 * Int(exponent))
}
