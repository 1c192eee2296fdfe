// Tries every short message. That settles the large flip counts, which only matter in short
// messages and would need huge tables.
part proofs/short_messages

import ./example { Example }
import ./polynomial { Polynomial }
import ./protection { catches }
import ./remainders { ticked, times_x }

const max_bits = 24

// How long a message can be for all of them to be tried.
pub type ShortLength = Int where 1 <= it <= max_bits

// Returns the length at which trying every message stops being quicker than meeting in the middle.
pub fn worthwhile_length(polynomial: Polynomial) -> ShortLength {
  min(polynomial.width / 2 + 1, max_bits)
}

// The low bits of a message are tried from a table, which has this many of them.
const table_bits = 8

// Each example has fewer flips than the one before. Fewer flips than it has are all caught until
// the next one begins, or after the last one, up to `longest`.
pub spec fn are_all_drops(polynomial: Polynomial, longest: Int, drops: [Example]) -> Bool {
  (every i in 1..drops.size { drops[i].flips() < drops[i - 1].flips() })
    and every i in 0..drops.size {
      catches_fewer(
        polynomial,
        drops[i].flips(),
        if i + 1 < drops.size { drops[i + 1].length - 1 } else { longest },
      )
    }
}

pub spec fn catches_fewer(polynomial: Polynomial, than: Int, length: Int) -> Bool {
  every flips in 1..than { catches(polynomial, flips, length) }
}

// Returns the examples where protection drops within `longest` bits. Each has fewer flips than the
// one before, and the first is the polynomial itself.
//
// A message with its own check is a set of flips that goes unnoticed. Unless the check ends in 1,
// it's a shorter set that has been moved, so the message's last bit follows from the rest, which
// are called its head. Of equal examples, the one that's shown has the first head in Gray code.
pub simd fn drops(polynomial: Polynomial, longest: ShortLength) -> List<Example> {
  claim every drop in result { drop.polynomial == polynomial }
  claim are_all_drops(polynomial, longest, result)

  changes = changes_of(polynomial, longest - 1)
  var trailers = [u64(0); 1 << table_bits]
  proof no_bits_change_nothing(changes, max_bits)
  for bit in 0..min(table_bits, longest - 1) {
    invariant every head in 0..1 << bit {
      trailers[head] == change_of(changes, u64(head), max_bits)
    }

    proof next_bit_adds_its_change(changes, bit)
    trailers.edit_split(1 << bit, (edit lower, edit upper) => {
      for i, trailer in lower { upper[i] = trailer ^ changes[bit] }
    })
  }

  var found = List<Example>(), fewest = polynomial.term_count()
  found.push(example_of(polynomial, 0, changes, fewest))
  proof heavy_is_caught(polynomial, changes, 1, fewest)
  for top in 0..longest - 1 {
    invariant every drop in found { drop.polynomial == polynomial }
    invariant found.size > 0 and found[found.size - 1].flips() == fewest
    invariant are_all_drops(polynomial, top + 1, found)

    // Every head so far has at least as many flips as the last drop.
    invariant are_heavy(polynomial, changes, 0, 1 << top, fewest)

    best = best_with_top(polynomial, changes, trailers, top)
    if Int(best >> 32) + 1 < fewest {
      fewest = Int(best >> 32) + 1
      order = best & 0xffff_ffff
      drop = example_of(polynomial, order ^ (order >> 1), changes, fewest)
      if drop.length != top + 2 { panic("a drop isn't where it was found") }
      found.push(drop)
    }

    proof heavy_is_caught(polynomial, changes, top + 2, fewest)
  }

  found
}

// A head's trailer is its check, with the message's last bit in place of the final 1. That's the
// taps for the head 0, and each bit of the head changes it by a fixed amount.
inline fn changes_of(polynomial: Polynomial, bits: Int) -> Changes {
  claim are_changes(polynomial, result, bits)

  var changes = [u64(0); max_bits], power = polynomial.taps
  proof top_term_leaves_taps(polynomial)
  for bit in 0..bits {
    invariant power == ticked(polynomial, 1, polynomial.width + bit)
      and are_changes(polynomial, changes, bit)

    power = times_x(polynomial, power)
    changes[bit] = power ^ (if power & 1 == 1 { polynomial.taps ^ 1 } else { 0 })
  }

  changes
}

type Changes = [u64; max_bits]

// Returns the least score of the heads whose highest bit is `top`.
inline fn best_with_top(
  polynomial: Polynomial,
  changes: Changes,
  trailers: [u64; 1 << table_bits],
  top: Int,
) -> u64 {
  proved require 0 <= top < max_bits - 1
  proved require every head in 0..1 << min(top + 1, table_bits) {
    trailers[head] == change_of(changes, u64(head), max_bits)
  }

  claim are_heavy(polynomial, changes, 1 << top, 2 << top, Int(result >> 32) + 1)

  proof scores_count_flips()
  if top < table_bits {
    least = best_score(trailers[1 << top..2 << top], scores[1 << top..2 << top], polynomial.taps, 0)
    prove every head in 1 << top..2 << top {
      weight(polynomial, changes, u64(head)) > least >> 32
    } by {
      prove trailers[1 << top..2 << top][head - (1 << top)] == trailers[head]
      prove scores[1 << top..2 << top][head - (1 << top)] == scores[head]
    }

    return least
  }

  // The high bits go in Gray code too, so that each is one change from the last.
  var best = u64.max_value(), head = u64(1) << top, trailer = polynomial.taps ^ changes[top]
  proof no_bits_change_nothing(changes, max_bits)
  proof one_bit_adds_its_change(changes, 0, top, max_bits)
  for step in 0..1 << (top - table_bits) {
    invariant head == head_at(top, step)
      and trailer == polynomial.taps ^ change_of(changes, head, max_bits)
    invariant every done in 0..step {
      is_heavy_block(polynomial, changes, head_at(top, done), Int(best >> 32) + 1)
    }

    proof next_head(top, step)
    score = best_score(trailers, scores, trailer, score_of(head))
    prove every low in 0..1 << table_bits {
      weight(polynomial, changes, head ^ u64(low)) > score >> 32
    } by {
      weights_add_up(polynomial, changes, head, u64(low))
    }

    best = min(best, score)
    bit = table_bits + u64(step + 1).trailing_zeros()
    proof one_bit_adds_its_change(changes, head, bit, max_bits)
    head ^= u64(1) << bit
    trailer ^= changes[bit]
  }

  proof blocks_cover_heads(polynomial, changes, top, Int(best >> 32) + 1)
  best
}

// A score has a count of flips in its high half, and a place in Gray code in its low half.
inline fn score_of(head: u64) -> u64 {
  claim if head >> 32 == 0 { result >> 32 == head.count_ones() } by bits

  var order = head
  for shift in [1, 2, 4, 8, 16] { order ^= order >> shift }
  (u64(head.count_ones()) << 32) | order
}

const scores: List<u64> = List.filled_by(1 << table_bits, head => score_of(u64(head)))

// Returns the least score of a head that has these high bits, with its trailer's flips counted in.
inline fn best_score(
  trailers: [u64],
  low_scores: [u64],
  high_trailer: u64,
  high_score: u64,
) -> u64 {
  require trailers.size == low_scores.size
  claim every i, trailer in trailers {
    result >> 32
      <= (low_scores[i] >> 32) + (high_score >> 32) + (trailer ^ high_trailer).count_ones()
  }

  high_order = high_score & 0xffff_ffff
  var best = u64.max_value()
  for i, trailer in trailers {
    proof halves_stay_apart(low_scores[i], high_score)
    best =
      min(best, (low_scores[i] ^ high_order) + (u64((trailer ^ high_trailer).count_ones()) << 32))
  }

  best + (high_score ^ high_order)
}

fn example_of(polynomial: Polynomial, head: u64, changes: [u64], flips: Int) -> Example {
  claim result.polynomial == polynomial and result.flips() == flips

  var trailer = polynomial.taps
  for bit in 0..head.bit_width() {
    trailer ^= if (head >> bit) & 1 == 1 { changes[bit] } else { 0 }
  }

  var powers = List<Int>()
  powers.reserve(head.count_ones() + trailer.count_ones() + 1)
  add_powers(edit powers, trailer | 1, 0)
  add_powers(edit powers, (head << 1) | (trailer & 1), polynomial.width)
  if powers.size != flips {
    panic("a head doesn't have the flips that it was scored for")
  }

  Example.from_powers(polynomial, powers)
}

// Adds the power of x for each bit that's set, where bit 0 is x^lowest.
inline fn add_powers(edit powers: List<Int>, bits: u64, lowest: Int) {
  var rest = bits
  while rest != 0 {
    powers.push(lowest + rest.trailing_zeros())
    rest &= rest - 1
  }
}
