// Why the walk misses no set of three flips.
part of three_flips

import ../example

spec fn has_bit(bits: u64, n: Int) -> Bool { 0 <= n < 64 and (bits >> n) & 1 == 1 }

proof fn one_more_bit(bits: u64, low: u64) {
  require low <= 1
  claim has_bit((bits <<% 1) | low, 0) == (low == 1) by bits
  claim every n in 1..64 { has_bit((bits <<% 1) | low, n) == has_bit(bits, n - 1) } by bits
}

proof fn bits_stay_set(bits: u64, n: Int) {
  require 0 <= n < 64
  claim every other in 0..64 {
    has_bit(bits | (u64(1) << n), other) == (other == n or has_bit(bits, other))
  } by bits
}

proof fn single_bits(bits: u64, window: Window) {
  claim every n in 0..32 {
    if n < window and bits == u64(1) << n {
      bits.count_ones() == 1 and bits >> window == 0 and bits.trailing_zeros() == n
    }
  } by bits
}

proof fn remainders_start(polynomial: Polynomial, window: Window) {
  require window <= polynomial.width
  claim times_x(polynomial, u64(1) << (window - 1)) == ticked(polynomial, 1, window)

  remainders.low_powers_are_bits(polynomial, window - 1)
}

spec fn key_of(polynomial: Polynomial, window: Window, mark: Int) -> u64 {
  ticked(polynomial, 1, mark * window) >> window
}

spec fn word_of(polynomial: Polynomial, window: Window, words: Size, mark: Int) -> Int {
  bit_in_filter(key_of(polynomial, window, mark), words).0
}

spec fn passes(filter: [u64], key: u64) -> Bool {
  if filter.size > 1 << 48 { return false }
  (word, bit) = bit_in_filter(key, filter.size)
  0 <= word < filter.size and has_bit(filter[word], bit)
}

// The link is the highest of the word's marks that's below `end`, or else 0.
spec fn is_link(
  polynomial: Polynomial,
  window: Window,
  words: Size,
  word: Int,
  link: Int,
  end: Int,
) -> Bool {
  leads_to(polynomial, window, words, word, link, end)
    and every mark in link + 1..end { word_of(polynomial, window, words, mark) != word }
}

spec fn leads_to(
  polynomial: Polynomial,
  window: Window,
  words: Size,
  word: Int,
  link: Int,
  end: Int,
) -> Bool {
  0 <= link < end and (link == 0 or word_of(polynomial, window, words, link) == word)
}

// The marks below `end` are in the filter and in their chains.
spec fn are_chained(
  polynomial: Polynomial,
  window: Window,
  filter: [u64],
  heads: [u64],
  marks: [u64],
  end: Int,
) -> Bool {
  filter.size == heads.size
    and heads.size <= 1 << 48
    and (every word, head in heads {
      is_link(polynomial, window, heads.size, word, Int(head), end)
    })
    and every mark in 1..end {
      2 * mark + 1 < marks.size
        and marks[2 * mark] == ticked(polynomial, 1, mark * window)
        and passes(filter, key_of(polynomial, window, mark))
        and is_link(
          polynomial,
          window,
          heads.size,
          word_of(polynomial, window, heads.size, mark),
          Int(marks[2 * mark + 1]),
          mark,
        )
    }
}

// Any set with this middle and top, and its bottom in the window, is longer than `cleared`.
spec fn is_tried(
  polynomial: Polynomial,
  window: Window,
  mark: Int,
  top: Int,
  cleared: Int,
) -> Bool {
  every bottom in 0..window {
    if mark * window < top
        and ticked(polynomial, 1, top) ^ ticked(polynomial, 1, mark * window) == u64(1) << bottom {
      top - bottom > cleared
    }
  }
}

spec fn is_covered(polynomial: Polynomial, window: Window, top: Int, cleared: Int) -> Bool {
  every mark in 1..top { is_tried(polynomial, window, mark, top, cleared) }
}

spec fn are_covered(polynomial: Polynomial, window: Window, last_top: Int, cleared: Int) -> Bool {
  every top in 0..last_top + 1 { is_covered(polynomial, window, top, cleared) }
}

proof fn keys_agree(a: u64, b: u64, window: Window) {
  claim every n in 0..32 {
    if n < window and a ^ b == u64(1) << n { a >> window == b >> window }
  } by bits
}

proof fn other_keys_are_tried(
  polynomial: Polynomial,
  window: Window,
  mark: Int,
  top: Int,
  cleared: Int,
) {
  claim key_of(polynomial, window, mark) == ticked(polynomial, 1, top) >> window
    or is_tried(polynomial, window, mark, top, cleared)

  keys_agree(ticked(polynomial, 1, top), ticked(polynomial, 1, mark * window), window)
}

proof fn filter_misses_nothing(
  polynomial: Polynomial,
  window: Window,
  filter: [u64],
  heads: [u64],
  marks: [u64],
  end: Int,
  top: Int,
  cleared: Int,
) {
  require are_chained(polynomial, window, filter, heads, marks, end), top <= end * window
  require not passes(filter, ticked(polynomial, 1, top) >> window)
  claim is_covered(polynomial, window, top, cleared)

  prove every mark in 1..top { is_tried(polynomial, window, mark, top, cleared) } by {
    other_keys_are_tried(polynomial, window, mark, top, cleared)
  }
}

proof fn three_changes(polynomial: Polynomial, positions: [Int], frame_size: Int) {
  require positions.size == 3, example.change_by(polynomial, positions, frame_size) == 0
  claim ticked(polynomial, 1, frame_size - 1 - positions[0])
      ^ ticked(polynomial, 1, frame_size - 1 - positions[1])
    == ticked(polynomial, 1, frame_size - 1 - positions[2])
}

proof fn covered_is_long(
  polynomial: Polynomial,
  window: Window,
  last_top: Int,
  cleared: Int,
  bottom: Int,
  mark: Int,
  top: Int,
) {
  require 0 <= bottom < window <= polynomial.width, 1 <= mark <= mark * window < top <= last_top
  require are_covered(polynomial, window, last_top, cleared)
  require ticked(polynomial, 1, top) ^ ticked(polynomial, 1, mark * window)
    == ticked(polynomial, 1, bottom)
  claim top - bottom > cleared

  remainders.low_powers_are_bits(polynomial, bottom)
  prove is_tried(polynomial, window, mark, top, cleared)
}

// Every set can be moved so that its bottom is in the window, and its middle is on a mark.
proof fn covered_is_clear(polynomial: Polynomial, window: Window, last_top: Int, cleared: Int) {
  require window <= polynomial.width, cleared + window <= last_top + 1
  require are_covered(polynomial, window, last_top, cleared)
  claim is_clear(polynomial, 3, cleared)

  prove every set: protection.Flips {
    if set.positions.size == 3 { not example.cancels(polynomial, set.positions, cleared + 1) }
  } by {
    end = set.positions[2]
    mark = (end - set.positions[1] + window - 1) / window
    bottom = mark * window - (end - set.positions[1])
    top = bottom + end - set.positions[0]
    protection.ends_cancel(polynomial, set.positions, cleared + 1)
    example.still_cancels(polynomial, set.positions, end + 1, end + 1 + bottom)
    three_changes(polynomial, set.positions, end + 1 + bottom)
    covered_is_long(polynomial, window, last_top, cleared, bottom, mark, top)
  }
}
