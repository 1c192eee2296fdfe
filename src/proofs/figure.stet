// Why the figure that both bounds round up to is the exact chance's, and why figures are in order.
part of figure

proof fn at_most_is_an_order(a: Ratio, b: Ratio, c: Ratio) {
  require a.bottom > 0, b.bottom > 0, c.bottom > 0
  claim if a.is_at_most(b) and b.is_at_most(c) { a.is_at_most(c) }
}

proof fn both_bounds_agree(figure: Figure, exact: Ratio, low: Int, high: Int, unit: Int) {
  spec lowest = Ratio { top: low * prime, bottom: under_prime * unit }
  spec highest = Ratio { top: high * prime, bottom: under_prime * unit }

  require unit > 0, bounds.is_between(exact, low, high, unit)
  require figure.rounds_up(lowest), figure.rounds_up(highest)

  claim figure.is_for(exact)

  raised = exact.scaled(prime).over(under_prime)
  at_most_is_an_order(raised, highest, figure.value())
  at_most_is_an_order(lowest, raised, figure.value_before())
}

proof fn lower_level_is_before(a: Figure, b: Figure) {
  require a.level() < b.level()
  claim a.value().is_at_most(b.value_before())

  if a.places > b.places { big.exponents_add(10, b.places + 3, a.places - b.places - 1) }
}

proof fn guess_is_low(top: Int, top_bits: Int, bottom: Int, bottom_bits: Int, places: Int) {
  spec zeros = bottom_bits - top_bits - 1

  require top_bits >= 0,
    0 < top < power(2, top_bits),
    bottom_bits == 0 or power(2, bottom_bits - 1) <= bottom
  require places == max(zeros, 0) * 3 / 10

  claim places == 0 or top * power(10, places + 2) <= 999 * bottom

  if places > 0 {
    big.exponents_add(2, top_bits, zeros)
    digits_fit_in_bits(places, zeros)
  }
}

proof fn digits_fit_in_bits(digits: Int, bits: Int) {
  require 0 <= 10 * digits <= 3 * bits
  claim power(10, digits) <= power(2, bits)

  if digits >= 3 { digits_fit_in_bits(digits - 3, bits - 10) }
}
