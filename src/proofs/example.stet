// Why flips whose changes cancel out go unnoticed in any frame that holds them.
part of example

pub proof fn changes_add_up(polynomial: Polynomial, frame: [Bool], positions: [Int]) {
  require every position in positions { 0 <= position < frame.size }
  claim remainder_of(polynomial, flipped(frame, positions))
    == remainder_of(polynomial, frame) ^ change_by(polynomial, positions, frame.size)

  if positions.last() is some(at) {
    earlier = positions[..positions.size - 1]
    changes_add_up(polynomial, frame, earlier)
    remainders.effect_of_a_flip(polynomial, flipped(frame, earlier), at)
  }
}

pub proof fn changes_fit(polynomial: Polynomial, positions: [Int], frame_size: Int) {
  claim fits(polynomial, change_by(polynomial, positions, frame_size))

  if positions.last() is some(at) {
    earlier = positions[..positions.size - 1]
    changes_fit(polynomial, earlier, frame_size)
    remainders.powers_fit(polynomial, frame_size - 1 - at)
    remainders.sum_fits(
      polynomial,
      change_by(polynomial, earlier, frame_size),
      ticked(polynomial, 1, frame_size - 1 - at),
    )
  }
}

proof fn one_bit_longer(polynomial: Polynomial, positions: [Int], frame_size: Int) {
  require every position in positions { position < frame_size }
  claim change_by(polynomial, positions, frame_size + 1)
    == times_x(polynomial, change_by(polynomial, positions, frame_size))

  if positions.last() is some(at) {
    earlier = positions[..positions.size - 1]
    one_bit_longer(polynomial, earlier, frame_size)
    remainders.ticks_are_linear(
      polynomial,
      change_by(polynomial, earlier, frame_size),
      ticked(polynomial, 1, frame_size - 1 - at),
    )
  }
}

pub proof fn longer_by(polynomial: Polynomial, positions: [Int], frame_size: Int, extra: Int) {
  require extra >= 0, every position in positions { position < frame_size }
  claim change_by(polynomial, positions, frame_size + extra)
    == ticked(polynomial, change_by(polynomial, positions, frame_size), extra)

  if extra > 0 {
    longer_by(polynomial, positions, frame_size, extra - 1)
    one_bit_longer(polynomial, positions, frame_size + extra - 1)
  }
}

pub proof fn still_cancels(polynomial: Polynomial, positions: [Int], shorter: Int, longer: Int) {
  require shorter <= longer, cancels(polynomial, positions, shorter)
  claim change_by(polynomial, positions, longer) == 0

  if shorter < longer {
    still_cancels(polynomial, positions, shorter, longer - 1)
    one_bit_longer(polynomial, positions, longer - 1)
  }
}

pub proof fn parity_of_change(polynomial: Polynomial, positions: [Int], frame_size: Int) {
  require remainders.is_odd(polynomial.taps)
  claim remainders.is_odd(change_by(polynomial, positions, frame_size)) == (positions.size % 2 == 1)

  if positions.last() is some(at) {
    earlier = positions[..positions.size - 1]
    parity_of_change(polynomial, earlier, frame_size)
    remainders.powers_are_odd(polynomial, frame_size - 1 - at)
    remainders.parities_add(
      change_by(polynomial, earlier, frame_size),
      ticked(polynomial, 1, frame_size - 1 - at),
    )
  }
}
