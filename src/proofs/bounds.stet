// Why each operation keeps the exact answer between its bounds.
part of bounds

proof fn sum_is_between(
  a: Ratio,
  a_low: Int,
  a_high: Int,
  b: Ratio,
  b_low: Int,
  b_high: Int,
  unit: Int,
) {
  require is_between(a, a_low, a_high, unit), is_between(b, b_low, b_high, unit)
  claim is_between(a.plus(b), a_low + b_low, a_high + b_high, unit)
  claim is_between(a.minus(b), a_low - b_high, a_high - b_low, unit)
}

proof fn product_is_between(
  a: Ratio,
  a_low: Int,
  a_high: Int,
  b: Ratio,
  b_low: Int,
  b_high: Int,
  unit: Int,
) {
  require is_between(a, a_low, a_high, unit),
    is_between(b, b_low, b_high, unit),
    a_low >= 0,
    b_low >= 0
  claim is_between(a.times(b), a_low * b_low, a_high * b_high, unit * unit)
}

proof fn coarser_is_between(
  a: Ratio,
  fine_low: Int,
  fine_high: Int,
  low: Int,
  high: Int,
  unit: Int,
) {
  require is_between(a, fine_low, fine_high, unit * unit),
    unit > 0,
    low * unit <= fine_low,
    fine_high <= high * unit
  claim is_between(a, low, high, unit)
}

proof fn quotient_is_between(
  a: Ratio,
  a_low: Int,
  a_high: Int,
  low: Int,
  high: Int,
  unit: Int,
  divisor: Int,
) {
  require is_between(a, a_low, a_high, unit),
    divisor > 0,
    low * divisor <= a_low,
    a_high <= high * divisor
  claim is_between(a.over(divisor), low, high, unit)
}

proof fn power_of_square(base: Int, exponent: Int) {
  require exponent >= 0
  claim power(base * base, exponent) == power(base, 2 * exponent)

  if exponent > 0 { power_of_square(base, exponent - 1) }
}
