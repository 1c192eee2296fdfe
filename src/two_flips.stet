// Two flips go unnoticed when they're a period apart: the least p for which x^p leaves the
// remainder 1. That can be billions of bits, so it's found by baby steps and giant steps.
import ./example { Example }
import ./key_table { KeyTable }
import ./polynomial { Polynomial }
import ./profile { Finding, Length }
import ./remainders { multiply, times_x }

const bytes_per_step = key_table.bytes_per_key + key_table.bytes_per_slot

// Examines messages of up to `longest` bits, or as far as a table of `memory` bytes reaches.
pub fn search(polynomial: Polynomial, longest: Length, memory: Int) -> Finding {
  require memory >= 0

  // With n steps of each kind, it covers the periods up to n * n. A period is below 2^width.
  widest = Int(min(i128(longest + polynomial.width - 1), i128(1) << polynomial.width))
  steps = min(widest.isqrt() + 1, memory / bytes_per_step)
  if find_period(polynomial, steps) is some(period) {
    Finding.of(Example.from_powers(polynomial, [0, period]))
  } else {
    Finding { cleared: max(steps * steps - polynomial.width + 1, 0) }
  }
}

// Returns none if the period is over steps * steps.
fn find_period(polynomial: Polynomial, steps: Size) -> Int? {
  if steps == 0 { return none }

  var babies = KeyTable.new(steps, slots: steps), leap: u64 = 1
  for _ in 0..steps {
    babies.add(leap)
    leap = times_x(polynomial, leap)
  }

  var giant: u64 = 1
  for leaps in 1..=steps {
    giant = multiply(polynomial, leap, giant)

    // A short period repeats among the baby steps, and the last of them is the nearest.
    var nearest = -1
    babies.each_match(giant, baby => { nearest = max(nearest, baby) })
    if nearest >= 0 { return leaps * steps - nearest }
  }

  none
}
