// Finds three flips in one walk up the powers.
//
// The set is moved so that its lowest flip is in a window of low powers, and its middle one is on a
// mark, which is a multiple of the window. A power in the window is just a low bit of the
// remainder, so each top flip only has to be looked up among the marks below it, by its other bits.
part proofs/three_flips

import ./key_table { hash, slot_of }
import ./polynomial { Polynomial }
import ./protection { is_clear }
import ./quick { Powers, Shortest, Unsuited }
import ./remainders { ticked, times_x }
import ./workspace { Workspace }

// A longer window than this saves too little to matter.
const max_window = 32

type Window = Int where 1 <= it <= max_window

// Each mark has a word of the filter, the head of a chain, its remainder, and its link in a chain.
const words_per_mark = 4

// Returns every set that has the least span, if that's within `reach`.
pub fn shortest_sets(
  polynomial: Polynomial,
  reach: Size,
  edit workspace: Workspace,
) -> List<Powers> {
  claim if succeeds {
    quick.are_alike(result) and quick.are_shortest(polynomial, 3, reach, result)
  }

  // Nearly every polynomial that has a set has one within this span, so that sizes the first
  // tables.
  var walk = min(reach, 3 << (polynomial.width / 2))
  loop {
    window = (polynomial.width - u64(walk).bit_width() - 2).clamp(1, max_window)
    marks = walk / window + 2
    if marks * words_per_mark > workspace.capacity() { fail Unsuited {} }

    shortest = workspace.lend(marks * words_per_mark, (edit words) => {
      heads = 2 * marks
      words[..heads].fill(0)
      walk_up(
        polynomial,
        walk,
        window,
        edit words[..marks],
        edit words[marks..heads],
        edit words[heads..],
      )
    })

    if walk == reach or not shortest.sets.is_empty() { return shortest.all_sets() }
    walk = min(4 * walk, reach)
  }
}

// The marks that share a word of the filter are chained together. Mark n is n windows up, and its
// remainder and link are marks[2 * n] and marks[2 * n + 1]. There's no mark 0, so that ends a
// chain.
simd fn walk_up(
  polynomial: Polynomial,
  reach: Size,
  window: Window,
  edit filter: [u64],
  edit heads: [u64],
  edit marks: [u64],
) -> Shortest {
  require window <= polynomial.width, heads.size == filter.size
  claim result.limit <= reach and (result.limit == reach or not result.sets.is_empty())
  claim if every head in old heads { head == 0 } { is_clear(polynomial, 3, result.cleared()) }

  spec is_fresh = every head in heads { head == 0 }
  var shortest = Shortest.within(3, reach), remainders = [u64(0); max_window]
  var mark = 1, at_mark = times_x(polynomial, u64(1) << (window - 1))
  proof remainders_start(polynomial, window)
  while (mark - 1) * window < shortest.limit {
    invariant shortest.flips == 3
      and shortest.limit <= reach
      and (shortest.limit == reach or not shortest.sets.is_empty())
    invariant mark >= 1 and at_mark == ticked(polynomial, 1, mark * window)
    invariant if is_fresh { are_chained(polynomial, window, filter, heads, marks, mark) }
    invariant if is_fresh {
      are_covered(polynomial, window, mark * window, shortest.cleared())
    }

    add_mark(proof_only(polynomial), window, edit filter, edit heads, edit marks, mark, at_mark)

    // Bit n says whether the power that's n below the next mark passed the filter.
    var passed: u64 = 0
    for i in 0..window {
      invariant at_mark == ticked(polynomial, 1, mark * window + i)
      invariant every j in 0..i {
        remainders[j] == ticked(polynomial, 1, mark * window + j + 1)
      }

      invariant every j in 0..i {
        has_bit(passed, i - 1 - j) or not passes(filter, remainders[j] >> window)
      }

      at_mark = times_x(polynomial, at_mark)
      remainders[i] = at_mark
      (top_word, top_bit) = bit_in_filter(at_mark >> window, filter.size)
      proof one_more_bit(passed, (filter[top_word] >> top_bit) & 1)
      passed = (passed <<% 1) | ((filter[top_word] >> top_bit) & 1)
    }

    mark += 1
    spec top = mark * window
    prove every below in 0..window {
      remainders[window - 1 - below] == ticked(polynomial, 1, top - below)
    }

    prove every below in 0..window {
      has_bit(passed, below) or not passes(filter, remainders[window - 1 - below] >> window)
    }

    prove every below in 0..window {
      if is_fresh and not has_bit(passed, below) {
        is_covered(polynomial, window, top - below, shortest.cleared())
      }
    } by {
      filter_misses_nothing(
        polynomial,
        window,
        filter,
        heads,
        marks,
        mark,
        top - below,
        shortest.cleared(),
      )
    }

    while passed != 0 {
      invariant shortest.flips == 3
        and shortest.limit <= reach
        and (shortest.limit == reach or not shortest.sets.is_empty())
      invariant if is_fresh {
        are_covered(polynomial, window, top - window, shortest.cleared())
      }

      invariant every n in 0..window {
        if is_fresh and not has_bit(passed, n) {
          is_covered(polynomial, window, top - n, shortest.cleared())
        }
      }

      below = passed.trailing_zeros()
      try_top(
        proof_only(polynomial),
        window,
        proof_only(filter),
        heads,
        marks,
        proof_only(mark),
        mark * window - below,
        remainders[window - 1 - below],
        edit shortest,
      )
      passed &= passed - 1
    }
  }

  proof if is_fresh {
    covered_is_clear(polynomial, window, mark * window, shortest.cleared())
  }

  shortest
}

inline fn add_mark(
  polynomial: ProofOnly<Polynomial>,
  window: Window,
  edit filter: [u64],
  edit heads: [u64],
  edit marks: [u64],
  mark: Int,
  remainder: u64,
) {
  proved require mark >= 1, remainder == ticked(polynomial, 1, mark * window)
  claim if are_chained(polynomial, window, old filter, old heads, old marks, mark) {
    are_chained(polynomial, window, filter, heads, marks, mark + 1)
  }

  (word, bit) = bit_in_filter(remainder >> window, filter.size)
  bits = filter[word]
  proof bits_stay_set(bits, bit)
  filter[word] = bits | (u64(1) << bit)
  marks[2 * mark] = remainder
  marks[2 * mark + 1] = replace(edit heads[word], u64(mark))
}

// Keeps the sets whose top flip is this power.
inline fn try_top(
  polynomial: ProofOnly<Polynomial>,
  window: Window,
  filter: ProofOnly<[u64]>,
  heads: [u64],
  marks: [u64],
  next_mark: ProofOnly<Int>,
  top: Int,
  remainder: u64,
  edit shortest: Shortest,
) {
  proved require shortest.flips == 3,
    remainder == ticked(polynomial, 1, top),
    top <= next_mark * window
  claim shortest.follows(old shortest)
  claim if are_chained(polynomial, window, filter, heads, marks, next_mark) {
    is_covered(polynomial, window, top, shortest.cleared())
  }

  spec is_chained = are_chained(polynomial, window, filter, heads, marks, next_mark)
  word = bit_in_filter(remainder >> window, heads.size).0
  var middle = Int(heads[word])
  while middle != 0 {
    invariant shortest.follows(old shortest)
    invariant if is_chained {
      leads_to(polynomial, window, heads.size, word, middle, next_mark)
    }

    invariant every mark in middle + 1..next_mark {
      if is_chained and word_of(polynomial, window, heads.size, mark) == word {
        is_tried(polynomial, window, mark, top, shortest.cleared())
      }
    }

    bottom = remainder ^ marks[2 * middle]
    proof single_bits(bottom, window)
    if bottom.count_ones() == 1 and bottom >> window == 0 {
      shortest.keep([bottom.trailing_zeros(), middle * window, top])
      prove if is_chained {
        is_tried(polynomial, window, middle, top, shortest.cleared())
      }
    }

    middle = Int(marks[2 * middle + 1])
  }

  prove every mark in 1..next_mark {
    if is_chained { is_tried(polynomial, window, mark, top, shortest.cleared()) }
  } by {
    other_keys_are_tried(polynomial, window, mark, top, shortest.cleared())
  }
}

// Returns a word of the filter, and a bit's position in it.
inline fn bit_in_filter(key: u64, words: Size) -> (Int, Int) {
  place = slot_of(hash(key), 64 * words)
  (place >> 6, place & 63)
}
