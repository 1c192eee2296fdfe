// Polynomials for the tests.
import random
import ./polynomial { Polynomial, Width }

pub const ccitt = Polynomial { width: 16, taps: 0x1021 }
pub const ethernet = Polynomial { width: 32, taps: 0x04C1_1DB7 }
pub const jones = Polynomial { width: 64, taps: 0xAD93_D235_94C9_3659 }

// Makes a dense polynomial from a generated number, which is usually a small one.
pub fn drawn(width: Width, seed: u64) -> Polynomial {
  Polynomial { width, taps: ((seed *% 0x9e37_79b9_7f4a_7c15) >> (64 - width)) | 1 }
}

// Patterns whose remainders are far from evenly spread.
pub type Regularity = low_terms | high_terms | both_ends | nearly_all_ones | product | squared

// Makes a wide, regular polynomial. It has an odd number of terms, so that no count is skipped.
pub fn regular(regularity: Regularity, seed: u64) -> Polynomial {
  var rng = random.new(seed)
  width = 64 - 8 * rng.below(3)
  loop {
    degree = 6 + rng.below(13)
    low = u64(rng.below(1 << degree)) | 1
    high = u64(rng.below(1 << degree)) << (width - degree)
    taps = match regularity {
      :low_terms => low
      :high_terms => high | 1
      :both_ends => high | low
      :nearly_all_ones => (~low | 1) & (u64.max_value() >> (64 - width))
      :product => {
        // It's x^shift + x^step + 1 times a factor with low terms.
        (shift, step) = (degree + 1, 1 + rng.below(degree))
        top = u64(1) << (width - shift)
        (low | top) ^ ((low | top) << step) ^ (low << shift)
      }
      :squared => (u64(rng.below(1 << (width - 2))) & 0x5555_5555_5555_5555) | 1
    }

    polynomial = Polynomial { width, taps }
    if polynomial.term_count() % 2 == 1 and polynomial.term_count() >= 7 { return polynomial }
  }
}
