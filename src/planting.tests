// Wide, dense checks with a known weak spot. No model can list the sets that a 64-bit check misses,
// so this goes the other way: it draws a set of flips, and factors it to find a check that misses
// it. It shares no code with the searches.
import random
import ./example { Example }
import ./polynomial { Polynomial, max_width }

const min_width = 33

// The powers rise from 0, and the polynomial doesn't notice them.
pub data Planted { polynomial: Polynomial, powers: List<Int> }

pub fn Planted.span(self) -> Int { @powers[@powers.size - 1] }

// The span is from `shortest` to `longest`, and the check has from 33 to 64 bits.
pub fn plant(flips: Int, shortest: Int, longest: Int, edit rng: random.Rng) -> Planted {
  loop {
    powers = drawn_powers(flips, shortest + rng.below(longest - shortest + 1), edit rng)
    if wide_factor(powers) is some(polynomial) and polynomial.term_count() > flips {
      return Planted { polynomial, powers }
    }
  }
}

// The searches split a set at its ends and its middle, so many flips are drawn near those.
fn drawn_powers(flips: Int, span: Int, edit rng: random.Rng) -> List<Int> {
  var powers: List<Int> = [0, span]
  while powers.size < flips {
    power = match rng.below(8) {
      0 => 1 + rng.below(1 + rng.below(40))
      1 => span - 1 - rng.below(1 + rng.below(40))
      2 => span / 2 - 1 + rng.below(3)
      3 => powers[rng.below(powers.size)] + 1
      else => rng.below(span)
    }

    if 0 < power < span { powers.push_unique(power) }
  }

  powers.sorted()
}

// A polynomial of any degree. Bit i is the term x^i, and the last word isn't 0.
type Long = List<u64>

// x^(2^d) + x is the product of the primes whose degrees divide d.
fn wide_factor(powers: [Int]) -> Polynomial? {
  var multiple = Long(), squared: Long = [2]
  for power in powers { add_shifted(edit multiple, [1], power) }
  for d in 1..=max_width {
    squared = square(squared)
    reduce(edit squared, multiple)
    if d < min_width { continue }

    var primes = copy squared
    add_shifted(edit primes, [1], 1)
    var factor = common_factor(multiple, primes)
    width = degree(factor)
    if min_width <= width <= max_width {
      add_shifted(edit factor, [1], width)
      return Polynomial { width, taps: factor[0] }
    }
  }

  none
}

fn degree(long: [u64]) -> Int {
  64 * (long.size - 1) + (long.last()?.bit_width() else 64) - 1
}

fn add_shifted(edit sum: Long, term: [u64], shift: Int) {
  (words, bits) = (shift / 64, shift % 64)
  sum.grow_to(words + term.size + 1, 0)
  for i, word in term {
    sum[words + i] ^= word <<% bits
    sum[words + i + 1] ^= (word >> 1) >> (63 - bits)
  }

  while sum.last() == 0 { _ = sum.pop() }
}

fn square(long: [u64]) -> Long {
  var squared = Long()
  for power in reverse 0..degree(long) + 1 {
    if (long[power / 64] >> (power % 64)) & 1 == 1 { add_shifted(edit squared, [1], 2 * power) }
  }

  squared
}

fn reduce(edit long: Long, divisor: [u64]) {
  while degree(long) >= degree(divisor) {
    add_shifted(edit long, divisor, degree(long) - degree(divisor))
  }
}

fn common_factor(take a: Long, take b: Long) -> Long {
  var larger = a, smaller = b
  while not smaller.is_empty() {
    reduce(edit larger, smaller)
    swap(edit larger, edit smaller)
  }

  larger
}

// Returns a range of spans around the planted one, as the span that's cleared and the reach. The
// planted span is often the first or the last that's to be examined.
pub fn Planted.range_around(self, edit rng: random.Rng) -> (Size, Size) {
  below = [0, 1, rng.below(40), rng.below(@span())][rng.below(4)]
  beyond = [0, 1, rng.below(40), rng.below(@span() / 4)][rng.below(4)]
  (max(@span() - 1 - below, @polynomial.width - 1), @span() + beyond)
}

// Whether a search's shortest sets take in the planted one, unless they're shorter still.
pub fn Planted.is_matched_by(self, sets: [List<Int>]) -> Bool {
  first = sets.first() else return false
  sets.all(powers => Example.from_powers(@polynomial, powers).flips() == @powers.size)
    and (sets.has(@powers) or first[first.size - 1] < @span())
}
