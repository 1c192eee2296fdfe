// Lemmas on the shift register: it's linear, and repeated squaring agrees with ticking it.
part of remainders

spec fn fits(polynomial: Polynomial, remainder: u64) -> Bool {
  remainder >> (polynomial.width - 1) <= 1
}

pub proof fn ticks_are_linear(polynomial: Polynomial, a: u64, b: u64) {
  claim times_x(polynomial, a ^ b) == times_x(polynomial, a) ^ times_x(polynomial, b) by bits
}

proof fn changes_are_carried(polynomial: Polynomial, register: u64, change: u64, bit: Bool) {
  claim shifted_in(polynomial, register ^ change, bit)
    == shifted_in(polynomial, register, bit) ^ times_x(polynomial, change) by bits
}

proof fn tick_fits(polynomial: Polynomial, remainder: u64) {
  require fits(polynomial, remainder)
  claim fits(polynomial, times_x(polynomial, remainder)) by bits
}

proof fn powers_fit(polynomial: Polynomial, n: Int) {
  claim fits(polynomial, ticked(polynomial, 1, n))

  if n > 0 {
    powers_fit(polynomial, n - 1)
    tick_fits(polynomial, ticked(polynomial, 1, n - 1))
  }
}

proof fn product_ticks(polynomial: Polynomial, a: u64, b: u64) {
  claim product(polynomial, a, times_x(polynomial, b))
    == times_x(polynomial, product(polynomial, a, b))

  if a != 0 {
    product_ticks(polynomial, a >> 1, times_x(polynomial, b))
    ticks_are_linear(polynomial, b, product(polynomial, a >> 1, times_x(polynomial, b)))
  }
}

// Multiplying by x^shift only shifts, as long as no bit leaves the register.
proof fn product_shifts(polynomial: Polynomial, a: u64, shift: Int) {
  require 0 <= shift < polynomial.width, a >> (polynomial.width - 1 - shift) <= 1
  claim product(polynomial, a, u64(1) << shift) == a <<% shift

  if a > 1 {
    product_shifts(polynomial, a >> 1, shift + 1)
    prove times_x(polynomial, u64(1) << shift) == u64(1) << (shift + 1) by bits
    prove (if a & 1 == 1 { u64(1) << shift } else { 0 }) ^ ((a >> 1) <<% (shift + 1))
      == a <<% shift by bits
  }
}

proof fn powers_multiply(polynomial: Polynomial, m: Int, n: Int) {
  require m >= 0, n >= 0
  claim product(polynomial, ticked(polynomial, 1, m), ticked(polynomial, 1, n))
    == ticked(polynomial, 1, m + n)

  if n == 0 {
    powers_fit(polynomial, m)
    product_shifts(polynomial, ticked(polynomial, 1, m), 0)
  } else {
    powers_multiply(polynomial, m, n - 1)
    product_ticks(polynomial, ticked(polynomial, 1, m), ticked(polynomial, 1, n - 1))
  }
}
