// Why two flips need a period, and why a table of multiples gives a product.
part of two_flips

proof fn pairs_are_caught(polynomial: Polynomial, span: Int) {
  require has_no_period(polynomial, span)
  claim is_clear(polynomial, 2, span)

  prove every set: protection.Flips {
    if set.positions.size == 2 { not example.cancels(polynomial, set.positions, span + 1) }
  } by {
    protection.ends_cancel(polynomial, set.positions, span + 1)
    unfold example.change_by(polynomial, set.positions, set.positions[1] + 1) 3
  }

  unfold is_clear(polynomial, 2, span)
}

proof fn one_more_bit(polynomial: Polynomial, digit: Int, bit: Int, lower: Int, factor: u64) {
  require 0 <= digit < 16, 0 <= bit < 4, 0 <= lower < 1 << bit
  claim digit_times(polynomial, digit, (1 << bit) + lower, factor)
    == digit_times(polynomial, digit, lower, factor) ^ ticked(polynomial, factor, 4 * digit + bit)

  prove u64((1 << bit) + lower) <<% (4 * digit)
    == (u64(lower) <<% (4 * digit)) ^ (u64(1) << (4 * digit + bit)) by bits

  remainders.products_are_linear(
    polynomial,
    u64(lower) <<% (4 * digit),
    u64(1) << (4 * digit + bit),
    factor,
  )
  remainders.product_of_a_bit(polynomial, 4 * digit + bit, factor)
}

spec fn low_digits(remainder: u64, digits: Int) -> u64 {
  require 0 <= digits <= 16

  if digits == 16 { remainder } else { remainder & ((u64(1) << (4 * digits)) - 1) }
}

proof fn digits_add_up(
  multiples: Multiples,
  polynomial: Polynomial,
  factor: u64,
  remainder: u64,
  digits: Int,
) {
  require multiples.are_of(polynomial, factor),
    0 <= digits <= multiples.digits,
    fits(polynomial, remainder)
  claim multiples.partial_sum(remainder, digits)
    == product(polynomial, low_digits(remainder, digits), factor)
  claim if 4 * digits >= polynomial.width { low_digits(remainder, digits) == remainder } by bits

  if digits > 0 {
    last = ((remainder >> (4 * (digits - 1))) & 15) <<% (4 * (digits - 1))
    digits_add_up(multiples, polynomial, factor, remainder, digits - 1)
    prove low_digits(remainder, digits) == low_digits(remainder, digits - 1) ^ last by bits
    remainders.products_are_linear(polynomial, low_digits(remainder, digits - 1), last, factor)
  }
}
