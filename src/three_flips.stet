// Finds three flips in one walk up the powers.
//
// The set is moved so that its lowest flip is in a window of low powers, and its middle one is on a
// mark, which is a multiple of the window. A power in the window is just a low bit of the
// remainder, so each top flip only has to be looked up among the marks below it, by its other bits.
import ./key_table { hash, slot_of }
import ./polynomial { Polynomial }
import ./quick { Powers, Shortest, Unsuited }
import ./remainders { times_x }
import ./workspace { Workspace }

// A longer window than this saves too little to matter.
const max_window = 32

type Window = Int where 1 <= it <= max_window

// Each mark has a word of the filter, the head of a chain, its remainder, and its link in a chain.
const words_per_mark = 4

// Returns every set that has the least span, if that's within `reach`.
pub fn shortest_sets(
  polynomial: Polynomial,
  reach: Size,
  edit workspace: Workspace,
) -> List<Powers> {
  claim if succeeds { quick.are_alike(result) }

  // Nearly every polynomial that has a set has one within this span, so that sizes the first
  // tables.
  var walk = min(reach, 3 << (polynomial.width / 2))
  loop {
    window = (polynomial.width - u64(walk).bit_width() - 2).clamp(1, max_window)
    marks = walk / window + 2
    if marks * words_per_mark > workspace.capacity() { fail Unsuited {} }

    shortest = workspace.lend(marks * words_per_mark, (edit words) => {
      heads = 2 * marks
      words[..heads].fill(0)
      walk_up(
        polynomial,
        walk,
        window,
        edit words[..marks],
        edit words[marks..heads],
        edit words[heads..],
      )
    })

    if walk == reach or not shortest.sets.is_empty() { return shortest.all_sets() }
    walk = min(4 * walk, reach)
  }
}

// The marks that share a word of the filter are chained together. Mark n is n windows up, and its
// remainder and link are marks[2 * n] and marks[2 * n + 1]. There's no mark 0, so that ends a
// chain.
simd fn walk_up(
  polynomial: Polynomial,
  reach: Size,
  window: Window,
  edit filter: [u64],
  edit heads: [u64],
  edit marks: [u64],
) -> Shortest {
  var shortest = Shortest.within(3, reach), remainders = [u64(0); max_window]
  var mark = 1, at_mark = times_x(polynomial, u64(1) << (window - 1))
  while (mark - 1) * window < shortest.limit {
    (word, bit) = place_in_filter(at_mark >> window, filter.size)
    filter[word] |= u64(1) << bit
    marks[2 * mark] = at_mark
    marks[2 * mark + 1] = replace(edit heads[word], u64(mark))

    // Bit n says whether the power that's n below the next mark passed the filter.
    var passed: u64 = 0
    for edit remainder in remainders[..window] {
      at_mark = times_x(polynomial, at_mark)
      remainder = at_mark
      (top_word, top_bit) = place_in_filter(at_mark >> window, filter.size)
      passed = (passed <<% 1) | ((filter[top_word] >> top_bit) & 1)
    }

    mark += 1
    while passed != 0 {
      below = passed.trailing_zeros()
      remainder = remainders[window - 1 - below]
      var middle = Int(heads[place_in_filter(remainder >> window, filter.size).0])
      while middle != 0 {
        bottom = remainder ^ marks[2 * middle]
        if bottom.count_ones() == 1 and bottom >> window == 0 {
          powers = [bottom.trailing_zeros(), middle * window, mark * window - below]
          shortest.keep(powers.list())
        }

        middle = Int(marks[2 * middle + 1])
      }

      passed &= passed - 1
    }
  }

  shortest
}

// Returns a word of the filter, and a bit's position in it.
inline fn place_in_filter(key: u64, words: Size) -> (Int, Int) {
  place = slot_of(hash(key), 64 * words)
  (place >> 6, place & 63)
}
