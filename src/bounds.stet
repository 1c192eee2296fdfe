// Arithmetic that keeps a bound on each side of the exact answer.
//
// Floats won't do. A chance can be below 1e-1000, and is found as the difference of two numbers
// that are near 1.
import big { Integer }

// The exact number is from low / 2^bits to high / 2^bits.
pub type Bounds { pub readonly low: Integer, pub readonly high: Integer, pub readonly bits: Size }

pub fn Bounds.of_whole(number: Integer, bits: Size) -> Bounds {
  scaled = number.shl(bits)
  Bounds { low: scaled, high: scaled, bits }
}

pub fn Bounds.of_int(number: Int, bits: Size) -> Bounds {
  Bounds.of_whole(Integer.from_int(number), bits)
}

pub fn Bounds.of_ratio(numerator: Integer, denominator: Integer, bits: Size) -> Bounds {
  Bounds.of_whole(numerator, bits).over(denominator)
}

pub fn Bounds.plus(self, other: Bounds) -> Bounds {
  require other.bits == @bits

  Bounds { low: @low.add(other.low), high: @high.add(other.high), bits: @bits }
}

pub fn Bounds.minus(self, other: Bounds) -> Bounds {
  require other.bits == @bits

  Bounds { low: @low.sub(other.high), high: @high.sub(other.low), bits: @bits }
}

pub fn Bounds.times(self, other: Bounds) -> Bounds {
  require other.bits == @bits, not @low.negative, not other.low.negative

  Bounds {
    low: @low.mul(other.low).shr(@bits),
    high: @high.mul(other.high).shr(@bits).add_int(1),
    bits: @bits,
  }
}

pub fn Bounds.scaled(self, factor: Int) -> Bounds {
  require factor >= 0

  Bounds { low: @low.mul_int(factor), high: @high.mul_int(factor), bits: @bits }
}

pub fn Bounds.over(self, divisor: Integer) -> Bounds {
  require divisor.sign() > 0

  Bounds {
    low: @low.div_rounded(divisor, :floor) else panic("the divisor is 0"),
    high: @high.div_rounded(divisor, :ceiling) else panic("the divisor is 0"),
    bits: @bits,
  }
}

// Multiplies by base^exponent.
pub fn Bounds.times_power(self, base: Bounds, exponent: Int) -> Bounds {
  require exponent >= 0

  if exponent == 0 { return copy self }
  if exponent == 1 { return @times(base) }
  even = @times_power(base.times(base), exponent / 2)
  if exponent % 2 == 1 { even.times(base) } else { even }
}
