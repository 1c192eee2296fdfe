// Tries every short message. That settles the large flip counts, which only matter in short
// messages and would need huge tables.
import ./example { Example }
import ./polynomial { Polynomial }
import ./protection { catches }
import ./remainders { times_x }

const max_bits = 24

// How long a message can be for all of them to be tried.
pub type ShortLength = Int where 1 <= it <= max_bits

// Returns the length at which trying every message stops being quicker than meeting in the middle.
pub fn worthwhile_length(polynomial: Polynomial) -> ShortLength {
  min(polynomial.width / 2 + 1, max_bits)
}

// The low bits of a message are tried from a table, which has this many of them.
const table_bits = 8

// Each example has fewer flips than the one before. Fewer flips than it has are all caught until
// the next one begins, or after the last one, up to `longest`.
pub spec fn are_all_drops(polynomial: Polynomial, longest: Int, drops: [Example]) -> Bool {
  (every i in 1..drops.size { drops[i].flips() < drops[i - 1].flips() })
    and every i in 0..drops.size {
      catches_fewer(
        polynomial,
        drops[i].flips(),
        if i + 1 < drops.size { drops[i + 1].length - 1 } else { longest },
      )
    }
}

pub spec fn catches_fewer(polynomial: Polynomial, than: Int, length: Int) -> Bool {
  every flips in 1..than { catches(polynomial, flips, length) }
}

// Returns the examples where protection drops within `longest` bits. Each has fewer flips than the
// one before, and the first is the polynomial itself.
//
// A message with its own check is a set of flips that goes unnoticed. Unless the check ends in 1,
// it's a shorter set that has been moved, so the message's last bit follows from the rest, which
// are called its head. Of equal examples, the one that's shown has the first head in Gray code.
pub simd fn drops(polynomial: Polynomial, longest: ShortLength) -> List<Example> {
  claim every drop in result { drop.polynomial == polynomial }

  // A head's tail is its check, with the message's last bit in place of the final 1. That's the
  // taps for the head 0, and each bit of the head changes it by a fixed amount.
  var changes = [u64(0); max_bits], power = polynomial.taps
  for bit in 0..longest - 1 {
    power = times_x(polynomial, power)
    changes[bit] = power ^ (if power & 1 == 1 { polynomial.taps ^ 1 } else { 0 })
  }

  var tails = [u64(0); 1 << table_bits]
  for bit in 0..min(table_bits, longest - 1) {
    tails.edit_split(1 << bit, (edit lower, edit upper) => {
      for i, tail in lower { upper[i] = tail ^ changes[bit] }
    })
  }

  var found = List<Example>(), fewest = polynomial.term_count()
  found.push(example_of(polynomial, 0, changes))
  for top in 0..longest - 1 {
    var best = u64.max_value()
    if top < table_bits {
      best = best_score(tails[1 << top..2 << top], scores[1 << top..2 << top], polynomial.taps, 0)
    } else {
      // The high bits go in Gray code too, so that each is one change from the last.
      var head = u64(1) << top, tail = polynomial.taps ^ changes[top]
      for step in 1..=u64(1) << (top - table_bits) {
        best = min(best, best_score(tails, scores, tail, score_of(head)))
        bit = table_bits + step.trailing_zeros()
        head ^= u64(1) << bit
        tail ^= changes[bit]
      }
    }

    if Int(best >> 32) + 1 < fewest {
      fewest = Int(best >> 32) + 1
      order = best & 0xffff_ffff
      found.push(example_of(polynomial, order ^ (order >> 1), changes))
    }
  }

  found
}

// A score has a count of flips in its high half, and a place in Gray code in its low half.
inline fn score_of(head: u64) -> u64 {
  var order = head
  for shift in [1, 2, 4, 8, 16] { order ^= order >> shift }
  (u64(head.count_ones()) << 32) | order
}

const scores: List<u64> = List.filled_by(1 << table_bits, head => score_of(u64(head)))

// Returns the least score of a head that has these high bits, with its tail's flips counted in.
inline fn best_score(tails: [u64], low_scores: [u64], high_tail: u64, high_score: u64) -> u64 {
  require tails.size == low_scores.size

  high_order = high_score & 0xffff_ffff
  var best = u64.max_value()
  for i, tail in tails {
    best = min(best, (low_scores[i] ^ high_order) + (u64((tail ^ high_tail).count_ones()) << 32))
  }

  best + (high_score ^ high_order)
}

fn example_of(polynomial: Polynomial, head: u64, changes: [u64]) -> Example {
  claim result.polynomial == polynomial

  var tail = polynomial.taps
  for bit in 0..head.bit_width() {
    tail ^= if (head >> bit) & 1 == 1 { changes[bit] } else { 0 }
  }

  var powers = List<Int>()
  powers.reserve(head.count_ones() + tail.count_ones() + 1)
  add_powers(edit powers, tail | 1, 0)
  add_powers(edit powers, (head << 1) | (tail & 1), polynomial.width)
  Example.from_powers(polynomial, powers)
}

// Adds the power of x for each bit that's set, where bit 0 is x^lowest.
inline fn add_powers(edit powers: List<Int>, bits: u64, lowest: Int) {
  var rest = bits
  while rest != 0 {
    powers.push(lowest + rest.trailing_zeros())
    rest &= rest - 1
  }
}
