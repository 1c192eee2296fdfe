// Arithmetic that keeps a bound on each side of the exact answer.
//
// Floats won't do. A chance can be below 1e-1000, and is found as the difference of two numbers
// that are near 1.
part proofs/bounds

import big { Integer, power }
import ./ratio { Ratio }

// The exact number is from low / 2^bits to high / 2^bits.
pub type Bounds {
  pub readonly low: Integer,
  pub readonly high: Integer,
  pub readonly bits: Size,
  pub readonly exact: ProofOnly<Ratio>,
}
  claim is_between(@exact, @low.value(), @high.value(), power(2, @bits))

pub spec fn is_between(exact: Ratio, low: Int, high: Int, unit: Int) -> Bool {
  exact.bottom > 0 and low * exact.bottom <= exact.top * unit <= high * exact.bottom
}

pub fn Bounds.of_whole(number: Integer, bits: Size) -> Bounds {
  claim result.exact == Ratio.whole(number.value())

  scaled = number.shl(bits)
  Bounds { low: scaled, high: scaled, bits, exact: proof_only(Ratio.whole(number.value())) }
}

pub fn Bounds.of_int(number: Int, bits: Size) -> Bounds {
  claim result.exact == Ratio.whole(number)

  Bounds.of_whole(Integer.from_int(number), bits)
}

pub fn Bounds.of_ratio(numerator: Integer, denominator: Integer, bits: Size) -> Bounds {
  claim result.exact == Ratio { top: numerator.value(), bottom: denominator.value() }

  Bounds.of_whole(numerator, bits).over(denominator)
}

pub fn Bounds.plus(self, other: Bounds) -> Bounds {
  require other.bits == @bits
  claim result.exact == @exact.plus(other.exact)

  proof sum_is_between(
    @exact,
    @low.value(),
    @high.value(),
    other.exact,
    other.low.value(),
    other.high.value(),
    power(2, @bits),
  )
  Bounds {
    low: @low.add(other.low),
    high: @high.add(other.high),
    bits: @bits,
    exact: proof_only(@exact.plus(other.exact)),
  }
}

pub fn Bounds.minus(self, other: Bounds) -> Bounds {
  require other.bits == @bits
  claim result.exact == @exact.minus(other.exact)

  proof sum_is_between(
    @exact,
    @low.value(),
    @high.value(),
    other.exact,
    other.low.value(),
    other.high.value(),
    power(2, @bits),
  )
  Bounds {
    low: @low.sub(other.high),
    high: @high.sub(other.low),
    bits: @bits,
    exact: proof_only(@exact.minus(other.exact)),
  }
}

pub fn Bounds.times(self, other: Bounds) -> Bounds {
  require other.bits == @bits, not @low.negative, not other.low.negative
  claim result.exact == @exact.times(other.exact)

  low = @low.mul(other.low).shr(@bits)
  high = @high.mul(other.high).shr(@bits).add_int(1)
  proof product_is_between(
    @exact,
    @low.value(),
    @high.value(),
    other.exact,
    other.low.value(),
    other.high.value(),
    power(2, @bits),
  )
  proof coarser_is_between(
    @exact.times(other.exact),
    @low.value() * other.low.value(),
    @high.value() * other.high.value(),
    low.value(),
    high.value(),
    power(2, @bits),
  )
  Bounds { low, high, bits: @bits, exact: proof_only(@exact.times(other.exact)) }
}

pub fn Bounds.scaled(self, factor: Integer) -> Bounds {
  require not factor.negative
  claim result.exact == @exact.scaled(factor.value())

  Bounds {
    low: @low.mul(factor),
    high: @high.mul(factor),
    bits: @bits,
    exact: proof_only(@exact.scaled(factor.value())),
  }
}

pub fn Bounds.over(self, divisor: Integer) -> Bounds {
  require divisor.sign() > 0
  claim result.exact == @exact.over(divisor.value())

  low = @low.div_rounded(divisor, :floor) else panic("the divisor is 0")
  high = @high.div_rounded(divisor, :ceiling) else panic("the divisor is 0")
  proof quotient_is_between(
    @exact,
    @low.value(),
    @high.value(),
    low.value(),
    high.value(),
    power(2, @bits),
    divisor.value(),
  )
  Bounds { low, high, bits: @bits, exact: proof_only(@exact.over(divisor.value())) }
}

// Multiplies by base^exponent.
pub fn Bounds.times_power(self, base: Bounds, exponent: Int) -> Bounds {
  require exponent >= 0
  claim result.exact == @exact.times(base.exact.to_the(exponent))

  if exponent == 0 { return copy self }
  if exponent == 1 { return @times(base) }
  proof power_of_square(base.exact.top, exponent / 2)
  proof power_of_square(base.exact.bottom, exponent / 2)
  even = @times_power(base.times(base), exponent / 2)
  if exponent % 2 == 1 { even.times(base) } else { even }
}
