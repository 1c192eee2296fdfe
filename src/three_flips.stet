// Finds three flips in one walk up the powers.
//
// The set is moved so that its lowest flip is in a window of low powers, and its middle one is on a
// mark, which is a multiple of the window. A power in the window is just a low bit of the
// remainder, so each top flip only has to be looked up among the marks below it, by its other bits.
import ./key_table { hash, slot_of }
import ./polynomial { Polynomial }
import ./quick { Powers, Unsuited, keep_set, span }
import ./remainders { times_x }
import ./workspace { Workspace }

// This leaves room in a word for a power and a window's bits.
const max_window = 30

// Each mark has a word of the filter, and two slots of the table.
const words_per_mark = 1 + 2 * key_table.words_per_slot

// Returns every set that has the least span, if that's within `reach`.
pub fn shortest_sets(
  polynomial: Polynomial,
  reach: Size,
  edit workspace: Workspace,
) -> List<Powers> {
  require reach < 1 << 32

  // Nearly every polynomial that has a set has one within this span, so that sizes the first
  // tables.
  var walk = min(reach, 3 << (polynomial.width / 2))
  loop {
    window = (polynomial.width - u64(walk).bit_width() - 2).clamp(1, max_window)
    marks = walk / window + 2
    if marks * words_per_mark > workspace.capacity() { fail Unsuited {} }

    sets = workspace.lend(marks * words_per_mark, (edit words) => {
      words.fill(0)
      walk_up(polynomial, walk, window, edit words[..marks], edit words[marks..])
    })

    if walk == reach or not sets.is_empty() { return sets }
    walk = min(4 * walk, reach)
  }
}

simd fn walk_up(
  polynomial: Polynomial,
  reach: Size,
  window: Int,
  edit filter: [u64],
  edit marks: [u64],
) -> List<Powers> {
  require 1 <= window <= max_window

  // A mark's value in the table is its power, and then the low bits of its remainder.
  low_bits = (u64(1) << window) - 1
  var sets = List<Powers>(), limit = reach
  var mark = window, remainder = times_x(polynomial, u64(1) << (window - 1))
  while mark < limit + window {
    (word, bit) = place_in_filter(remainder >> window, filter.size)
    filter[word] |= bit
    key_table.add(edit marks, remainder >> window, (u64(mark) << window) | (remainder & low_bits))
    for top in mark + 1..=mark + window {
      remainder = times_x(polynomial, remainder)
      (top_word, top_bit) = place_in_filter(remainder >> window, filter.size)
      if filter[top_word] & top_bit != 0 {
        key_table.each_match(marks, remainder >> window, middle => {
          rest = (remainder ^ middle) & low_bits
          if rest.count_ones() == 1 {
            keep_set(edit sets, [rest.trailing_zeros(), Int(middle >> window), top], 3, limit)
            if sets.first() is some(shortest) { limit = span(shortest) }
          }
        })
      }
    }

    mark += window
  }

  sets
}

inline fn place_in_filter(key: u64, words: Size) -> (Int, u64) {
  hashed = hash(key)
  (slot_of(hashed, words), u64(1) << Int((hashed >> 26) & 63))
}
