// What it means for a check to catch some number of flips. The searches' claims are in these terms,
// and nothing here depends on how they work.
import ./example { cancels, flipped }
import ./polynomial { Polynomial }
import ./remainders { remainder_of }

// The positions of some flips in a frame.
pub spec data Flips { positions: List<Int> }

// No set of this many flips cancels out, if its ends are at most `span` bits apart.
pub spec fn is_clear(polynomial: Polynomial, flips: Int, span: Int) -> Bool {
  opaque
  every set: Flips {
    set.positions.size != flips or not cancels(polynomial, set.positions, span + 1)
  }
}

// The same, for a message of this length and its check.
pub spec fn catches(polynomial: Polynomial, flips: Int, length: Int) -> Bool {
  is_clear(polynomial, flips, length + polynomial.width - 1)
}

// Whatever a frame of up to that length holds, and whichever of its bits are flipped, the
// receiver's check comes out differently.
pub proof fn is_noticed(polynomial: Polynomial, length: Int, frame: [Bool], positions: [Int]) {
  require catches(polynomial, positions.size, length), frame.size <= length + polynomial.width
  require example.are_in_frame(positions, frame.size)
  claim remainder_of(polynomial, flipped(frame, positions)) != remainder_of(polynomial, frame)

  shorter_is_clear(polynomial, positions.size, frame.size - 1, length + polynomial.width - 1)
  rules_out(polynomial, Flips { positions }, frame.size - 1)
  example.changes_add_up(polynomial, frame, positions)
}

pub proof fn rules_out(polynomial: Polynomial, set: Flips, span: Int) {
  require is_clear(polynomial, set.positions.size, span)
  claim not cancels(polynomial, set.positions, span + 1)
}

pub proof fn shorter_is_clear(polynomial: Polynomial, flips: Int, shorter: Int, longer: Int) {
  claim if shorter <= longer and is_clear(polynomial, flips, longer) {
    is_clear(polynomial, flips, shorter)
  }

  if shorter <= longer and is_clear(polynomial, flips, longer) {
    prove every set: Flips {
      if set.positions.size == flips { not cancels(polynomial, set.positions, shorter + 1) }
    } by {
      example.still_cancels(polynomial, set.positions, shorter + 1, longer + 1)
    }
  }
}

// Flips that cancel out also do so in a frame that ends with the last of them.
pub proof fn ends_cancel(polynomial: Polynomial, positions: [Int], frame_size: Int) {
  require cancels(polynomial, positions, frame_size)
  claim cancels(polynomial, positions, positions[positions.size - 1] + 1)

  end = positions[positions.size - 1] + 1

  example.longer_by(polynomial, positions, end, frame_size - end)
  example.changes_fit(polynomial, positions, end)
  remainders.ticks_keep_zero(
    polynomial,
    example.change_by(polynomial, positions, end),
    frame_size - end,
  )
}

pub proof fn one_flip_is_caught(polynomial: Polynomial, span: Int) {
  claim is_clear(polynomial, 1, span)

  prove every set: Flips {
    if set.positions.size == 1 { not cancels(polynomial, set.positions, span + 1) }
  } by {
    remainders.powers_are_not_zero(polynomial, span - set.positions[0])
  }
}

// A polynomial with an even number of terms includes a parity check.
pub proof fn odd_counts_are_caught(polynomial: Polynomial, flips: Int, span: Int) {
  require polynomial.term_count() % 2 == 0, flips % 2 == 1
  claim is_clear(polynomial, flips, span)

  prove every set: Flips {
    if set.positions.size == flips { not cancels(polynomial, set.positions, span + 1) }
  } by {
    example.parity_of_change(polynomial, set.positions, span + 1)
  }
}
