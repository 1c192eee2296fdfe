// Two flips go unnoticed when they're a period apart: the least p for which x^p leaves the
// remainder 1. That can be billions of bits, so it's found by baby steps and giant steps.
import ./example { Example }
import ./key_table
import ./polynomial { Polynomial }
import ./profile { Finding, Length }
import ./quick { Unsuited }
import ./remainders { times_x }
import ./workspace { Workspace }

// At least half of the table's slots stay empty.
const words_per_step = 2 * key_table.words_per_slot

// Up to this size, it's quicker to clear more empty slots than to step over full ones.
const cached_words = 4096

// Examines messages of up to `longest` bits, or as far as the workspace allows. It only
// fails in a share of the cap.
pub fn search(polynomial: Polynomial, longest: Length, edit workspace: Workspace) -> Finding {
  // With n steps of each kind, it covers the periods up to n * n. A period is below 2^width.
  widest = Int(min(i128(longest + polynomial.width - 1), i128(1) << polynomial.width))
  steps = min(widest.isqrt() + 1, workspace.whole_capacity() / words_per_step)
  if steps * words_per_step > workspace.capacity() { fail Unsuited {} }

  roomy = min(4 * steps, min(cached_words, workspace.capacity()) / words_per_step)
  words = max(steps, roomy) * words_per_step
  found = workspace.lend(words, (edit table) => find_period(polynomial, steps, edit table))
  if found is some(period) {
    Finding.of(Example.from_powers(polynomial, [0, period]))
  } else {
    Finding { cleared: max(steps * steps - polynomial.width + 1, 0) }
  }
}

// Returns none if the period is over steps * steps.
fn find_period(polynomial: Polynomial, steps: Size, edit babies: [u64]) -> Int? {
  babies.fill(0)
  var leap: u64 = 1
  for baby in 1..=steps {
    leap = times_x(polynomial, leap)
    if leap == 1 { return baby }
    key_table.add(edit babies, leap, u64(baby))
  }

  // The baby steps all differ, so a giant step matches at most one.
  multiples = Multiples.of(polynomial, leap)
  var giant = leap, period: Int? = none
  for leaps in 2..=steps + 1 {
    giant = multiples.times(giant)
    key_table.each_match(babies, giant, baby => { period = leaps * steps - Int(baby) })
    if period is not none { break }
  }

  period
}

// One remainder times each value of each four bits, so that it can be multiplied by lookups.
type Multiples { by_digit: [[u64; 16]; 16], digits: Int where 1 <= it <= 16 }

inline fn Multiples.of(polynomial: Polynomial, remainder: u64) -> Multiples {
  digits = polynomial.width.ceil_div(4)
  var by_digit = [[u64(0); 16]; 16], term = remainder
  for edit multiples in by_digit[..digits] {
    for bit in 0..4 {
      for lower in 0..1 << bit { multiples[(1 << bit) + lower] = multiples[lower] ^ term }
      term = times_x(polynomial, term)
    }
  }

  Multiples { by_digit, digits }
}

inline fn Multiples.times(self, remainder: u64) -> u64 {
  var sum: u64 = 0
  for digit in 0..@digits {
    sum ^= @by_digit[digit][Int((remainder >> (4 * digit)) & 15)]
  }

  sum
}
