// A set of flips that a check doesn't notice. The searches only propose one. This module tests it,
// and nothing else can make an Example.
part proofs/example

import ./polynomial { Polynomial }
import ./remainders { fits, remainder_of, shifted, ticked, times_x }

// A frame is a message followed by its check. Its bits are numbered from 0, in the order that
// they're sent. The length is that of the shortest message whose frame holds all the flips.
pub type Example {
  pub readonly polynomial: Polynomial,
  pub readonly length: Int,
  pub readonly positions: List<Int>,
}
  claim @length >= 1 and cancels(@polynomial, @positions, @length + @polynomial.width)

pub fn Example.flips(self) -> Int { @positions.size }

// How far the last flip is from the frame's first bit.
pub spec fn Example.span(self) -> Int { @length + @polynomial.width - 1 }

// Returns none unless these are different bits, in order, whose flips the check doesn't notice.
pub fn Example.checked(polynomial: Polynomial, take positions: List<Int>) -> Example? {
  claim (result is not none)
    == ((old positions).last() is some(last)
      and last >= polynomial.width
      and cancels(polynomial, old positions, last + 1))
  claim if result is some(example) {
    example.polynomial == polynomial and example.positions == old positions
  }

  claim if result is some(example) { example.positions.last() == example.span() }

  last = try positions.last()
  if last < polynomial.width { return none }
  if positions.any(position => position < 0 or position > last) { return none }
  for i in 1..positions.size {
    if positions[i - 1] >= positions[i] { return none }
  }

  // The flips go through the shift register, as they would at the receiver.
  var change: u64 = 1
  for i in 1..positions.size {
    invariant change == change_by(polynomial, positions[..i], positions[i - 1] + 1)
    invariant fits(polynomial, change)

    proof longer_by(
      polynomial,
      positions[..i],
      positions[i - 1] + 1,
      positions[i] - positions[i - 1],
    )
    change = shifted(polynomial, change, positions[i] - positions[i - 1]) ^ 1
  }

  if change != 0 { return none }
  Example { polynomial, length: last - polynomial.width + 1, positions }
}

// Takes a multiple of the polynomial, as its rising powers of x. The highest power is sent first.
pub fn Example.from_powers(polynomial: Polynomial, powers: [Int]) -> Example {
  claim result.polynomial == polynomial and result.flips() == powers.size
  claim result.span() == powers[powers.size - 1] - powers[0]

  top = powers.last() else panic("a search proposed no flips")
  positions = List.filled_by(powers.size, i => top - powers[powers.size - 1 - i])
  Example.checked(polynomial, positions) else panic("a search proposed flips that are noticed")
}

// Whatever the frame holds, and however much longer than the example it is, the receiver's check
// comes out the same with the flips as without them.
pub proof fn goes_unnoticed(example: Example, frame: [Bool]) {
  require frame.size >= example.length + example.polynomial.width
  claim remainder_of(example.polynomial, flipped(frame, example.positions))
    == remainder_of(example.polynomial, frame)

  still_cancels(
    example.polynomial,
    example.positions,
    example.length + example.polynomial.width,
    frame.size,
  )
  changes_add_up(example.polynomial, frame, example.positions)
}

pub spec fn flipped(frame: [Bool], positions: [Int]) -> [Bool] {
  claim result.size == frame.size

  at = positions.last() else return frame
  before = flipped(frame, positions[..positions.size - 1])
  if 0 <= at < before.size { before.with_item_at(at, not before[at]) } else { before }
}

// The flips' changes cancel out.
pub spec fn cancels(polynomial: Polynomial, positions: [Int], frame_size: Int) -> Bool {
  are_in_frame(positions, frame_size) and change_by(polynomial, positions, frame_size) == 0
}

// There's at least one flip, and each is on its own bit of the frame.
pub spec fn are_in_frame(positions: [Int], frame_size: Int) -> Bool {
  positions.size > 0
    and (every position in positions { 0 <= position < frame_size })
    and (every i in 1..positions.size { positions[i - 1] < positions[i] })
}

pub spec fn change_by(polynomial: Polynomial, positions: [Int], frame_size: Int) -> u64 {
  at = positions.last() else return 0
  change_by(polynomial, positions[..positions.size - 1], frame_size)
    ^ ticked(polynomial, 1, frame_size - 1 - at)
}
