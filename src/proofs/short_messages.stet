// Why every set of flips has a head, and why every head is tried.
part of short_messages

// Puts the message's last bit in place of a check's final 1.
spec fn folded(polynomial: Polynomial, check: u64) -> u64 {
  check ^ (if check & 1 == 1 { polynomial.taps ^ 1 } else { 0 })
}

spec fn are_changes(polynomial: Polynomial, changes: Changes, bits: Int) -> Bool {
  every bit in 0..min(bits, max_bits) {
    changes[bit] == folded(polynomial, ticked(polynomial, 1, polynomial.width + 1 + bit))
  }
}

// How the head's lowest bits change its trailer.
spec fn change_of(changes: Changes, head: u64, bits: Int) -> u64 {
  opaque

  require bits <= max_bits

  if bits <= 0 { return 0 }
  change_of(changes, head, bits - 1) ^ if_set(head, bits - 1, changes[bits - 1])
}

spec fn if_set(head: u64, bit: Int, change: u64) -> u64 {
  require 0 <= bit < 64

  if (head >> bit) & 1 == 1 { change } else { 0 }
}

// How many flips the head's set has.
spec fn weight(polynomial: Polynomial, changes: Changes, head: u64) -> Int {
  head.count_ones() + (change_of(changes, head, max_bits) ^ polynomial.taps).count_ones() + 1
}

spec fn are_heavy(
  polynomial: Polynomial,
  changes: Changes,
  first: Int,
  end: Int,
  flips: Int,
) -> Bool {
  require first >= 0, end <= 1 << max_bits

  every head in first..end { weight(polynomial, changes, u64(head)) >= flips }
}

spec fn is_heavy_block(polynomial: Polynomial, changes: Changes, head: u64, flips: Int) -> Bool {
  every low in 0..1 << table_bits { weight(polynomial, changes, head ^ u64(low)) >= flips }
}

proof fn no_bits_change_nothing(changes: Changes, bits: Int) {
  require bits <= max_bits
  claim change_of(changes, 0, bits) == 0

  if bits > 0 { no_bits_change_nothing(changes, bits - 1) }
}

proof fn changes_are_linear(changes: Changes, a: u64, b: u64, bits: Int) {
  require bits <= max_bits
  claim change_of(changes, a ^ b, bits) == change_of(changes, a, bits) ^ change_of(changes, b, bits)

  unfold change_of(changes, a ^ b, bits)
  unfold change_of(changes, a, bits)
  unfold change_of(changes, b, bits)
  if bits > 0 { changes_are_linear(changes, a, b, bits - 1) }
}

proof fn change_of_a_bit(changes: Changes, bit: Int, bits: Int) {
  require 0 <= bit < max_bits, bits <= max_bits
  claim change_of(changes, u64(1) << bit, bits) == if bit < bits { changes[bit] } else { 0 }

  if bits > 0 { change_of_a_bit(changes, bit, bits - 1) }
}

proof fn one_bit_adds_its_change(changes: Changes, head: u64, bit: Int, bits: Int) {
  require 0 <= bit < bits <= max_bits
  claim change_of(changes, head ^ (u64(1) << bit), bits)
    == change_of(changes, head, bits) ^ changes[bit]

  changes_are_linear(changes, head, u64(1) << bit, bits)
  change_of_a_bit(changes, bit, bits)
}

proof fn next_bit_adds_its_change(changes: Changes, bit: Int) {
  require 0 <= bit < table_bits
  claim every head in 1 << bit..2 << bit {
    change_of(changes, u64(head), max_bits)
      == change_of(changes, u64(head - (1 << bit)), max_bits) ^ changes[bit]
  } by {
    prove u64(head) == u64(head - (1 << bit)) ^ (u64(1) << bit) by bits
    one_bit_adds_its_change(changes, u64(head - (1 << bit)), bit, max_bits)
  }
}

proof fn counts_add_up(high: u64, low: u64) {
  require high & 255 == 0, low < 256, high >> 32 == 0
  claim (high ^ low).count_ones() == high.count_ones() + low.count_ones() by bits
}

proof fn weights_add_up(polynomial: Polynomial, changes: Changes, high: u64, low: u64) {
  spec trailer =
    change_of(changes, low, max_bits) ^ (polynomial.taps ^ change_of(changes, high, max_bits))

  require high & 255 == 0, low < 256, high >> 32 == 0

  claim weight(polynomial, changes, high ^ low)
    == high.count_ones() + low.count_ones() + trailer.count_ones() + 1

  changes_are_linear(changes, high, low, max_bits)
  counts_add_up(high, low)
  prove change_of(changes, high ^ low, max_bits) ^ polynomial.taps == trailer
}

proof fn scores_count_flips() {
  claim scores.size == 1 << table_bits
  claim every head in 0..1 << table_bits { scores[head] >> 32 == u64(head).count_ones() }
}

proof fn halves_stay_apart(low: u64, high: u64) {
  claim (low ^ (high & 0xffff_ffff)) >> 32 == low >> 32 by bits
  claim high ^ (high & 0xffff_ffff) == (high >> 32) <<% 32 by bits
}

// The high bits of the heads that a step of the Gray code tries.
spec fn head_at(top: Int, step: Int) -> u64 {
  require 0 <= top < max_bits, 0 <= step < 1 << 16

  (u64(1) << top) ^ ((u64(step) ^ (u64(step) >> 1)) <<% table_bits)
}

proof fn next_head(top: Int, step: Int) {
  spec bit = table_bits + u64(step + 1).trailing_zeros()

  require table_bits <= top < max_bits - 1, 0 <= step < 1 << (top - table_bits)

  claim bit <= top and head_at(top, step) & 255 == 0 and head_at(top, step) >> 32 == 0 by bits
  claim head_at(top, step + 1) == head_at(top, step) ^ (u64(1) << bit) by bits
}

// The step at which the Gray code comes to a head's high bits.
spec fn step_of(top: Int, head: u64) -> u64 {
  require 0 <= top < max_bits

  a = ((head ^ (u64(1) << top)) >> table_bits) & 0xffff
  b = a ^ (a >> 1)
  c = b ^ (b >> 2)
  d = c ^ (c >> 4)
  d ^ (d >> 8)
}

proof fn head_has_a_step(top: Int, head: u64) {
  require table_bits <= top < max_bits - 1, 1 << top <= head < 2 << top
  claim step_of(top, head) < 1 << (top - table_bits)
  claim head == head_at(top, Int(step_of(top, head))) ^ (head & 255)
}

proof fn blocks_cover_heads(polynomial: Polynomial, changes: Changes, top: Int, flips: Int) {
  require table_bits <= top < max_bits - 1
  require every step in 0..1 << (top - table_bits) {
    is_heavy_block(polynomial, changes, head_at(top, step), flips)
  }

  claim are_heavy(polynomial, changes, 1 << top, 2 << top, flips)

  prove every head in 1 << top..2 << top { weight(polynomial, changes, u64(head)) >= flips } by {
    head_has_a_step(top, u64(head))
    is_in_block(
      polynomial,
      changes,
      head_at(top, Int(step_of(top, u64(head)))),
      Int(u64(head) & 255),
      flips,
    )
  }
}

proof fn is_in_block(polynomial: Polynomial, changes: Changes, head: u64, low: Int, flips: Int) {
  require is_heavy_block(polynomial, changes, head, flips), 0 <= low < 256
  claim weight(polynomial, changes, head ^ u64(low)) >= flips
}

proof fn top_term_leaves_taps(polynomial: Polynomial) {
  claim ticked(polynomial, 1, polynomial.width) == polynomial.taps

  remainders.low_powers_are_bits(polynomial, polynomial.width - 1)
}

// These are the head and the trailer of some flips, which are all above the power 0.
spec fn are_parts(
  polynomial: Polynomial,
  changes: Changes,
  length: ShortLength,
  change: u64,
  flips: Int,
  head: u64,
  trailer: u64,
) -> Bool {
  head < 1 << (length - 1)
    and head.count_ones() + trailer.count_ones() <= flips
    and folded(polynomial, change) == change_of(changes, head, max_bits) ^ trailer
}

spec fn parts_of(polynomial: Polynomial, positions: [Int], end: Int) -> (u64, u64) {
  opaque
  at = positions.last() else return (0, 0)
  with_flip(polynomial, parts_of(polynomial, positions[..positions.size - 1], end), end - at)
}

spec fn with_flip(polynomial: Polynomial, parts: (u64, u64), power: Int) -> (u64, u64) {
  opaque
  if power > polynomial.width {
    (parts.0 ^ (u64(1) << min(power - polynomial.width - 1, 63)), parts.1)
  } else {
    (parts.0, parts.1 ^ (u64(1) << if 0 < power < polynomial.width { power } else { 0 }))
  }
}

proof fn stays_below(bits: u64, n: Int, end: Int) {
  require 0 <= n < end < max_bits, bits < 1 << end
  claim bits ^ (u64(1) << n) < 1 << end
}

proof fn folds_add_up(polynomial: Polynomial, a: u64, b: u64) {
  claim folded(polynomial, a ^ b) == folded(polynomial, a) ^ folded(polynomial, b) by bits
}

proof fn flip_in_head(
  polynomial: Polynomial,
  changes: Changes,
  length: ShortLength,
  change: u64,
  flips: Int,
  head: u64,
  trailer: u64,
  bit: Int,
  effect: u64,
) {
  require are_parts(polynomial, changes, length, change, flips, head, trailer)
  require 0 <= bit < length - 1, folded(polynomial, effect) == changes[bit]
  claim are_parts(
    polynomial,
    changes,
    length,
    change ^ effect,
    flips + 1,
    head ^ (u64(1) << bit),
    trailer,
  )

  folds_add_up(polynomial, change, effect)
  one_bit_adds_its_change(changes, head, bit, max_bits)
  stays_below(head, bit, length - 1)
  terms_regroup(change_of(changes, head, max_bits), trailer, changes[bit])
}

proof fn flip_in_trailer(
  polynomial: Polynomial,
  changes: Changes,
  length: ShortLength,
  change: u64,
  flips: Int,
  head: u64,
  trailer: u64,
  bit: Int,
  effect: u64,
) {
  require are_parts(polynomial, changes, length, change, flips, head, trailer)
  require 0 <= bit < 64, folded(polynomial, effect) == u64(1) << bit
  claim are_parts(
    polynomial,
    changes,
    length,
    change ^ effect,
    flips + 1,
    head,
    trailer ^ (u64(1) << bit),
  )

  folds_add_up(polynomial, change, effect)
  terms_regroup(change_of(changes, head, max_bits), trailer, u64(1) << bit)
}

proof fn terms_regroup(a: u64, b: u64, c: u64) {
  claim (a ^ b) ^ c == (a ^ c) ^ b and (a ^ b) ^ c == a ^ (b ^ c) by bits
}

proof fn low_powers_fold(polynomial: Polynomial, power: Int) {
  require 0 < power <= polynomial.width
  claim folded(polynomial, ticked(polynomial, 1, power))
    == u64(1) << if power < polynomial.width { power } else { 0 }

  if power == polynomial.width {
    top_term_leaves_taps(polynomial)
    prove folded(polynomial, polynomial.taps) == 1 by bits
  } else {
    remainders.low_powers_are_bits(polynomial, power)
  }
}

proof fn parts_add_up(
  polynomial: Polynomial,
  changes: Changes,
  length: ShortLength,
  positions: [Int],
  end: Int,
) {
  spec parts = parts_of(polynomial, positions, end)

  require are_changes(polynomial, changes, length - 1)
  require every at in positions { 0 < end - at < length + polynomial.width }

  claim are_parts(
    polynomial,
    changes,
    length,
    example.change_by(polynomial, positions, end + 1),
    positions.size,
    parts.0,
    parts.1,
  )

  unfold parts_of(polynomial, positions, end)
  if positions.last() is some(at) {
    earlier = positions[..positions.size - 1]
    before = parts_of(polynomial, earlier, end)
    change = example.change_by(polynomial, earlier, end + 1)
    power = end - at
    effect = ticked(polynomial, 1, power)
    parts_add_up(polynomial, changes, length, earlier, end)
    if power > polynomial.width {
      flip_in_head(
        polynomial,
        changes,
        length,
        change,
        earlier.size,
        before.0,
        before.1,
        power - polynomial.width - 1,
        effect,
      )
    } else {
      low_powers_fold(polynomial, power)
      flip_in_trailer(
        polynomial,
        changes,
        length,
        change,
        earlier.size,
        before.0,
        before.1,
        if power < polynomial.width { power } else { 0 },
        effect,
      )
    }
  }
}

proof fn set_has_a_head(
  polynomial: Polynomial,
  changes: Changes,
  length: ShortLength,
  positions: [Int],
  fewest: Int,
) {
  require are_changes(polynomial, changes, length - 1),
    are_heavy(polynomial, changes, 0, 1 << (length - 1), fewest)
  require example.cancels(polynomial, positions, length + polynomial.width)
  claim positions.size >= fewest

  end = positions[positions.size - 1]
  earlier = positions[..positions.size - 1]
  (head, trailer) = parts_of(polynomial, earlier, end)

  protection.ends_cancel(polynomial, positions, length + polynomial.width)
  prove example.change_by(polynomial, earlier, end + 1) == 1
  parts_add_up(polynomial, changes, length, earlier, end)
  prove folded(polynomial, 1) == polynomial.taps by bits
  prove change_of(changes, head, max_bits) ^ polynomial.taps == trailer
}

proof fn heavy_is_caught(
  polynomial: Polynomial,
  changes: Changes,
  length: ShortLength,
  fewest: Int,
) {
  require are_changes(polynomial, changes, length - 1),
    are_heavy(polynomial, changes, 0, 1 << (length - 1), fewest)
  claim catches_fewer(polynomial, fewest, length)

  prove every flips in 1..fewest { catches(polynomial, flips, length) } by {
    prove every set: protection.Flips {
      if example.cancels(polynomial, set.positions, length + polynomial.width) {
        set.positions.size >= fewest
      }
    } by {
      set_has_a_head(polynomial, changes, length, set.positions, fewest)
    }
  }
}
