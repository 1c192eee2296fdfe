// Lemmas on the shift register: it's linear, and repeated squaring agrees with ticking it.
part of remainders

pub spec fn fits(polynomial: Polynomial, remainder: u64) -> Bool {
  remainder >> (polynomial.width - 1) <= 1
}

pub proof fn ticks_are_linear(polynomial: Polynomial, a: u64, b: u64) {
  claim times_x(polynomial, a ^ b) == times_x(polynomial, a) ^ times_x(polynomial, b) by bits
}

proof fn changes_are_carried(polynomial: Polynomial, register: u64, change: u64, bit: Bool) {
  claim shifted_in(polynomial, register ^ change, bit)
    == shifted_in(polynomial, register, bit) ^ times_x(polynomial, change) by bits
}

pub proof fn tick_fits(polynomial: Polynomial, remainder: u64) {
  require fits(polynomial, remainder)
  claim fits(polynomial, times_x(polynomial, remainder)) by bits
}

pub proof fn powers_fit(polynomial: Polynomial, n: Int) {
  claim fits(polynomial, ticked(polynomial, 1, n))

  if n > 0 {
    powers_fit(polynomial, n - 1)
    tick_fits(polynomial, ticked(polynomial, 1, n - 1))
  }
}

pub proof fn ticks_add_up(polynomial: Polynomial, start: u64, m: Int, n: Int) {
  require m >= 0, n >= 0
  claim ticked(polynomial, ticked(polynomial, start, m), n) == ticked(polynomial, start, m + n)

  if n > 0 { ticks_add_up(polynomial, start, m, n - 1) }
}

pub proof fn many_ticks_are_linear(polynomial: Polynomial, a: u64, b: u64, n: Int) {
  claim ticked(polynomial, a ^ b, n) == ticked(polynomial, a, n) ^ ticked(polynomial, b, n)

  if n > 0 {
    many_ticks_are_linear(polynomial, a, b, n - 1)
    ticks_are_linear(polynomial, ticked(polynomial, a, n - 1), ticked(polynomial, b, n - 1))
  }
}

pub proof fn sum_fits(polynomial: Polynomial, a: u64, b: u64) {
  require fits(polynomial, a), fits(polynomial, b)
  claim fits(polynomial, a ^ b) by bits
}

proof fn tick_keeps_zero(polynomial: Polynomial, remainder: u64) {
  require fits(polynomial, remainder)
  claim (times_x(polynomial, remainder) == 0) == (remainder == 0) by bits
}

// So moving a set of flips doesn't change whether it's noticed.
pub proof fn ticks_keep_zero(polynomial: Polynomial, remainder: u64, n: Int) {
  require fits(polynomial, remainder)
  claim (ticked(polynomial, remainder, n) == 0) == (remainder == 0)
  claim fits(polynomial, ticked(polynomial, remainder, n))

  if n > 0 {
    ticks_keep_zero(polynomial, remainder, n - 1)
    tick_keeps_zero(polynomial, ticked(polynomial, remainder, n - 1))
    tick_fits(polynomial, ticked(polynomial, remainder, n - 1))
  }
}

spec fn if_odd(bits: u64, term: u64) -> u64 {
  if bits & 1 == 1 { term } else { 0 }
}

pub proof fn products_are_linear(polynomial: Polynomial, a: u64, b: u64, factor: u64) {
  decreases a | b
  claim product(polynomial, a ^ b, factor)
    == product(polynomial, a, factor) ^ product(polynomial, b, factor)

  if a != 0 and b != 0 and a != b {
    prove (a ^ b) >> 1 == (a >> 1) ^ (b >> 1) and (a >> 1) | (b >> 1) < a | b by bits
    products_are_linear(polynomial, a >> 1, b >> 1, times_x(polynomial, factor))
    x = product(polynomial, a >> 1, times_x(polynomial, factor))
    y = product(polynomial, b >> 1, times_x(polynomial, factor))
    prove product(polynomial, a ^ b, factor) == if_odd(a ^ b, factor) ^ (x ^ y)
    prove product(polynomial, a, factor) == if_odd(a, factor) ^ x
    prove product(polynomial, b, factor) == if_odd(b, factor) ^ y
  }
}

pub proof fn product_of_a_bit(polynomial: Polynomial, n: Int, factor: u64) {
  require 0 <= n < 64
  claim product(polynomial, u64(1) << n, factor) == ticked(polynomial, factor, n)

  if n > 0 {
    prove (u64(1) << n) >> 1 == u64(1) << (n - 1) and (u64(1) << n) & 1 == 0 by bits
    product_of_a_bit(polynomial, n - 1, factor)
    product_ticks(polynomial, u64(1) << (n - 1), factor)
  }
}

proof fn product_ticks(polynomial: Polynomial, a: u64, b: u64) {
  claim product(polynomial, a, times_x(polynomial, b))
    == times_x(polynomial, product(polynomial, a, b))

  if a != 0 {
    product_ticks(polynomial, a >> 1, times_x(polynomial, b))
    ticks_are_linear(polynomial, b, product(polynomial, a >> 1, times_x(polynomial, b)))
  }
}

// Multiplying by x^shift only shifts, as long as no bit leaves the register.
proof fn product_shifts(polynomial: Polynomial, a: u64, shift: Int) {
  require 0 <= shift < polynomial.width, a >> (polynomial.width - 1 - shift) <= 1
  claim product(polynomial, a, u64(1) << shift) == a <<% shift

  if a > 1 {
    product_shifts(polynomial, a >> 1, shift + 1)
    prove times_x(polynomial, u64(1) << shift) == u64(1) << (shift + 1) by bits
  }
}

pub proof fn low_powers_are_bits(polynomial: Polynomial, n: Int) {
  require 0 <= n < polynomial.width
  claim ticked(polynomial, 1, n) == u64(1) << n

  if n > 0 {
    low_powers_are_bits(polynomial, n - 1)
    prove times_x(polynomial, u64(1) << (n - 1)) == u64(1) << n by bits
  }
}

proof fn powers_shift(polynomial: Polynomial, remainder: u64, n: Int) {
  require n >= 0, fits(polynomial, remainder)
  claim product(polynomial, remainder, ticked(polynomial, 1, n)) == ticked(polynomial, remainder, n)
  claim fits(polynomial, ticked(polynomial, remainder, n))

  if n == 0 {
    product_shifts(polynomial, remainder, 0)
  } else {
    powers_shift(polynomial, remainder, n - 1)
    product_ticks(polynomial, remainder, ticked(polynomial, 1, n - 1))
    tick_fits(polynomial, ticked(polynomial, remainder, n - 1))
  }
}

pub proof fn powers_multiply(polynomial: Polynomial, m: Int, n: Int) {
  require m >= 0, n >= 0
  claim product(polynomial, ticked(polynomial, 1, m), ticked(polynomial, 1, n))
    == ticked(polynomial, 1, m + n)

  if n == 0 {
    powers_fit(polynomial, m)
    product_shifts(polynomial, ticked(polynomial, 1, m), 0)
  } else {
    powers_multiply(polynomial, m, n - 1)
    product_ticks(polynomial, ticked(polynomial, 1, m), ticked(polynomial, 1, n - 1))
  }
}

pub proof fn powers_are_not_zero(polynomial: Polynomial, n: Int) {
  claim ticked(polynomial, 1, n) != 0

  if n > 0 {
    powers_are_not_zero(polynomial, n - 1)
    powers_fit(polynomial, n - 1)
  }
}

// Whether an odd number of bits are set.
pub spec fn is_odd(bits: u64) -> Bool { bits.count_ones() % 2 == 1 }

pub proof fn parities_add(a: u64, b: u64) {
  claim is_odd(a ^ b) == (is_odd(a) != is_odd(b)) by bits
}

proof fn shift_keeps_parity(bits: u64) {
  require bits >> 63 == 0
  claim is_odd(bits <<% 1) == is_odd(bits) by bits
}

proof fn tick_keeps_parity(polynomial: Polynomial, remainder: u64) {
  require is_odd(polynomial.taps), fits(polynomial, remainder)
  claim is_odd(times_x(polynomial, remainder)) == is_odd(remainder)

  top = u64(1) << (polynomial.width - 1)
  if remainder & top == 0 {
    shift_keeps_parity(remainder)
  } else {
    prove times_x(polynomial, remainder) == ((remainder ^ top) <<% 1) ^ polynomial.taps by bits
    prove is_odd(top) by bits
    parities_add(remainder, top)
    shift_keeps_parity(remainder ^ top)
    parities_add((remainder ^ top) <<% 1, polynomial.taps)
  }
}

pub proof fn powers_are_odd(polynomial: Polynomial, n: Int) {
  require is_odd(polynomial.taps)
  claim is_odd(ticked(polynomial, 1, n))

  if n > 0 {
    powers_are_odd(polynomial, n - 1)
    powers_fit(polynomial, n - 1)
    tick_keeps_parity(polynomial, ticked(polynomial, 1, n - 1))
  }
}
