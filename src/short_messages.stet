// Tries every short message. That settles the large flip counts, which only matter in short
// messages and would need huge tables.
import ./example { Example }
import ./polynomial { Polynomial, max_width }
import ./remainders { power_of_x }

const max_bits = 24

// How long a message can be for all of them to be tried.
pub type ShortLength = Int where 1 <= it <= max_bits

// Returns the length at which trying every message stops being quicker than meeting in the middle.
pub fn worthwhile_length(polynomial: Polynomial) -> ShortLength {
  min(polynomial.width / 2 + 1, max_bits)
}

// Maps each flip count that can go unnoticed within `longest` bits to its shortest example.
pub fn examples(polynomial: Polynomial, longest: ShortLength) -> Map<Int, Example> {
  changes = List.filled_by(longest, bit => power_of_x(polynomial, polynomial.width + bit))
  var found = Map<Int, Example>(), is_seen = [false; max_width + max_bits + 1]

  // A message with its own check is a set of flips that goes unnoticed. In Gray code, each message
  // is one flip from the last, and the shorter ones come first.
  var message: u64 = 0, check: u64 = 0
  for step in 1..(u64(1) << longest) {
    bit = step.trailing_zeros()
    message ^= u64(1) << bit
    check ^= changes[bit]
    flips = message.count_ones() + check.count_ones()
    if not is_seen[flips] {
      is_seen[flips] = true
      found[flips] =
        Example.from_powers(polynomial, powers_in(check, 0) + powers_in(message, polynomial.width))
    }
  }

  found
}

// Returns the power of x for each bit that's set, where bit 0 is x^lowest.
fn powers_in(bits: u64, lowest: Int) -> List<Int> {
  var powers = List<Int>()
  for bit in 0..64 {
    if (bits >> bit) & 1 == 1 { powers.push(lowest + bit) }
  }

  powers
}
