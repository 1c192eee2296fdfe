// Arithmetic on remainders. A remainder is a polynomial over bits, modulo the check polynomial, so
// adding two of them is an exclusive or.
part proofs/remainders

import ./polynomial { Polynomial }

// One tick of a CRC's shift register, which multiplies by x.
pub inline fn times_x(polynomial: Polynomial, remainder: u64) -> u64 {
  top = u64(1) << (polynomial.width - 1)
  (remainder <<% 1) ^ (all_or_none(remainder & top != 0) & ((top <<% 1) ^ polynomial.taps))
}

// Undoes a tick, which the term 1 always makes possible.
pub inline fn over_x(polynomial: Polynomial, remainder: u64) -> u64 {
  top = u64(1) << (polynomial.width - 1)
  (remainder >> 1) ^ (all_or_none(remainder & 1 == 1) & ((polynomial.taps >> 1) | top))
}

// A remainder's bits are a toss-up, so they're used as masks and not branched on.
inline fn all_or_none(is_set: Bool) -> u64 { 0 -% u64(Int(is_set)) }

pub fn multiply(polynomial: Polynomial, a: u64, b: u64) -> u64 {
  claim result == product(polynomial, a, b)

  var sum: u64 = 0, rest = a, term = b
  while rest != 0 {
    invariant sum ^ product(polynomial, rest, term) == product(polynomial, a, b)

    sum ^= all_or_none(rest & 1 == 1) & term
    term = times_x(polynomial, term)
    rest >>= 1
  }

  sum
}

// Returns the remainder of x^exponent. That's how a flip changes the check, when it's that many
// bits from the end of the frame.
pub fn power_of_x(polynomial: Polynomial, exponent: Int) -> u64 {
  require exponent >= 0
  claim result == ticked(polynomial, 1, exponent)

  if exponent < polynomial.width {
    proof low_powers_are_bits(polynomial, exponent)
    return u64(1) << exponent
  }

  root = power_of_x(polynomial, exponent / 2)
  proof powers_multiply(polynomial, exponent / 2, exponent / 2)
  square = multiply(polynomial, root, root)
  if exponent % 2 == 1 { times_x(polynomial, square) } else { square }
}

// Multiplies by x^exponent. A few ticks are quicker than the squarings.
pub inline fn shifted(polynomial: Polynomial, remainder: u64, exponent: Int) -> u64 {
  require exponent >= 0
  proved require fits(polynomial, remainder)
  claim result == ticked(polynomial, remainder, exponent) and fits(polynomial, result)

  proof powers_shift(polynomial, remainder, exponent)
  if exponent > 6 * polynomial.width {
    return multiply(polynomial, remainder, power_of_x(polynomial, exponent))
  }

  var register = remainder
  for ticks in 0..exponent {
    invariant register == ticked(polynomial, remainder, ticks)

    register = times_x(polynomial, register)
  }

  register
}

// What the shift register holds after this many ticks with no input.
pub spec fn ticked(polynomial: Polynomial, start: u64, ticks: Int) -> u64 {
  if ticks <= 0 { start } else { times_x(polynomial, ticked(polynomial, start, ticks - 1)) }
}

// Long multiplication, a bit of `a` at a time.
pub spec fn product(polynomial: Polynomial, a: u64, b: u64) -> u64 {
  if a == 0 { return 0 }
  (if a & 1 == 1 { b } else { 0 }) ^ product(polynomial, a >> 1, times_x(polynomial, b))
}

// The check that a receiver makes. It shifts in the frame's bits, the message's and then the
// check's, and accepts or rejects the frame by what's left in the register.
pub spec fn remainder_of(polynomial: Polynomial, frame: [Bool]) -> u64 {
  last = frame.last() else return 0
  shifted_in(polynomial, remainder_of(polynomial, frame[..frame.size - 1]), last)
}

pub spec fn shifted_in(polynomial: Polynomial, register: u64, bit: Bool) -> u64 {
  times_x(polynomial, register) ^ (if bit { 1 } else { 0 })
}

// A flip changes the check by an amount that depends only on where it is.
pub proof fn effect_of_a_flip(polynomial: Polynomial, frame: [Bool], at: Int) {
  require 0 <= at < frame.size
  claim remainder_of(polynomial, frame.with_item_at(at, not frame[at]))
    == remainder_of(polynomial, frame) ^ ticked(polynomial, 1, frame.size - 1 - at)

  damaged = frame.with_item_at(at, not frame[at])
  last = frame.size - 1
  before = remainder_of(polynomial, frame[..last])
  if at < last {
    change = ticked(polynomial, 1, last - 1 - at)
    effect_of_a_flip(polynomial, frame[..last], at)

    // The flip changed the register before the last bit, and one more tick carries that along.
    prove damaged[..last] == frame[..last].with_item_at(at, not frame[..last][at])
    changes_are_carried(polynomial, before, change, frame[last])
  } else {
    prove damaged[..last] == frame[..last]
  }
}
