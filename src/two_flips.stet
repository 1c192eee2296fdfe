// Two flips go unnoticed when they're a period apart: the least p for which x^p leaves the
// remainder 1. That can be billions of bits, so it's found by baby steps and giant steps.
part proofs/two_flips

import ./example { Example }
import ./key_table
import ./polynomial { Polynomial }
import ./profile { Finding, Length }
import ./protection { catches, is_clear }
import ./remainders { fits, product, ticked, times_x }
import ./workspace { OverQuota, Workspace }

// At least half of the table's slots stay empty.
const words_per_step = 2 * key_table.words_per_slot

// Up to this size, it's quicker to clear more empty slots than to step over full ones.
const cached_words = 4096

// This many steps take too little memory to try fewer first.
const few_steps = 4096

// Examines messages of up to `longest` bits, or as far as the workspace allows.
pub fn search(polynomial: Polynomial, longest: Length, edit workspace: Workspace) -> Finding
    fails OverQuota {
  claim if succeeds and result.cleared > 0 { catches(polynomial, 2, result.cleared) }

  // With n steps of each kind, it covers the periods up to n * n. A period is below 2^width.
  widest = Int(min(i128(longest + polynomial.width - 1), i128(1) << polynomial.width))
  steps = min(widest.isqrt() + 1, workspace.whole_capacity() / words_per_step)
  search_by_steps(polynomial, steps, edit workspace)
}

// A quarter of the steps are tried first, so that a short period only takes a small table.
fn search_by_steps(polynomial: Polynomial, steps: Size, edit workspace: Workspace) -> Finding {
  claim if succeeds and result.cleared > 0 { catches(polynomial, 2, result.cleared) }

  if steps > few_steps {
    nearer = search_by_steps(polynomial, steps / 4, edit workspace)
    if nearer.example is not none { return nearer }
  }

  if steps * words_per_step > workspace.capacity() { fail OverQuota {} }

  roomy = min(4 * steps, min(cached_words, workspace.capacity()) / words_per_step)
  words = max(steps, roomy) * words_per_step
  found = workspace.lend(words, (edit table) => find_period(polynomial, steps, edit table))
  proof pairs_are_caught(polynomial, (found else steps * steps + 1) - 1)
  if found is some(period) {
    Finding.of(Example.from_powers(polynomial, [0, period]))
  } else {
    Finding { cleared: max(steps * steps - polynomial.width + 1, 0) }
  }
}

spec fn has_no_period(polynomial: Polynomial, up_to: Int) -> Bool {
  every n in 1..up_to + 1 { ticked(polynomial, 1, n) != 1 }
}

// Returns none if the period is over steps * steps.
fn find_period(polynomial: Polynomial, steps: Size, edit babies: [u64]) -> Int? {
  require babies.size % 2 == 0
  claim has_no_period(polynomial, (result else steps * steps + 1) - 1)

  babies.fill(0)
  var leap: u64 = 1
  for baby in 1..steps + 1 {
    invariant leap == ticked(polynomial, 1, baby - 1) and has_no_period(polynomial, baby - 1)
    invariant every n in 1..baby { key_table.holds(babies, ticked(polynomial, 1, n), u64(n)) }

    leap = times_x(polynomial, leap)
    if leap == 1 { return baby }
    key_table.add(edit babies, leap, u64(baby))
  }

  multiples = Multiples.of(polynomial, leap)
  var giant = leap
  for leaps in 2..steps + 2 {
    invariant giant == ticked(polynomial, 1, (leaps - 1) * steps)
    invariant has_no_period(polynomial, (leaps - 1) * steps - 1)

    proof remainders.powers_fit(polynomial, (leaps - 1) * steps)
    proof remainders.powers_multiply(polynomial, (leaps - 1) * steps, steps)
    proof digits_add_up(multiples, polynomial, leap, giant, multiples.digits)
    giant = multiples.times(giant)
    baby = key_table.greatest(babies, giant)

    // A period within this step would have led back to one of the baby steps.
    prove every n in (leaps - 1) * steps..leaps * steps - Int(baby) {
      ticked(polynomial, 1, n) != 1
    } by {
      remainders.ticks_add_up(polynomial, 1, n, leaps * steps - n)
    }

    if baby != 0 { return leaps * steps - Int(baby) }
  }

  none
}

// One remainder times each value of each four bits, so that it can be multiplied by lookups.
type Multiples { by_digit: [[u64; 16]; 16], digits: Int where 1 <= it <= 16 }

spec fn digit_times(polynomial: Polynomial, digit: Int, value: Int, factor: u64) -> u64 {
  require 0 <= digit < 16, 0 <= value < 16

  product(polynomial, u64(value) <<% (4 * digit), factor)
}

spec fn Multiples.are_of(self, polynomial: Polynomial, factor: u64) -> Bool {
  4 * @digits >= polynomial.width and every digit in 0..@digits {
    every value in 0..16 {
      @by_digit[digit][value] == digit_times(polynomial, digit, value, factor)
    }
  }
}

inline fn Multiples.of(polynomial: Polynomial, remainder: u64) -> Multiples {
  claim result.are_of(polynomial, remainder)

  digits = polynomial.width.ceil_div(4)
  var by_digit = [[u64(0); 16]; 16], term = remainder
  for digit in 0..digits {
    invariant term == ticked(polynomial, remainder, 4 * digit)

    var multiples = [u64(0); 16]
    for bit in 0..4 {
      invariant term == ticked(polynomial, remainder, 4 * digit + bit)
      invariant every value in 0..1 << bit {
        multiples[value] == digit_times(polynomial, digit, value, remainder)
      }

      for lower in 0..1 << bit {
        invariant every value in 0..(1 << bit) + lower {
          multiples[value] == digit_times(polynomial, digit, value, remainder)
        }

        proof one_more_bit(polynomial, digit, bit, lower, remainder)
        multiples[(1 << bit) + lower] = multiples[lower] ^ term
      }

      term = times_x(polynomial, term)
    }

    by_digit[digit] = multiples
  }

  Multiples { by_digit, digits }
}

spec fn Multiples.partial_sum(self, remainder: u64, digits: Int) -> u64 {
  require 0 <= digits <= 16

  if digits == 0 { return 0 }
  @partial_sum(remainder, digits - 1)
    ^ @by_digit[digits - 1][Int((remainder >> (4 * (digits - 1))) & 15)]
}

inline fn Multiples.times(self, remainder: u64) -> u64 {
  claim result == @partial_sum(remainder, @digits)

  var sum: u64 = 0
  for digit in 0..@digits {
    sum ^= @by_digit[digit][Int((remainder >> (4 * digit)) & 15)]
  }

  sum
}
