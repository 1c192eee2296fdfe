// The chance that a message is damaged and still passes its check, if each bit flips independently.
import big { Integer }
import ./bounds { Bounds }
import ./kind { Caught }
import ./polynomial { Polynomial }
import ./rate { Rate }
import ./weights { FrameSize }

// Returns the chance itself. It needs the words that `weights.count` does.
pub fn unnoticed(
  polynomial: Polynomial,
  frame_size: FrameSize,
  rate: Rate,
  bits: Size,
  edit words: [u64],
) -> Bounds {
  weights.count(polynomial, frame_size, edit words)
  passing = mean_bias(words[..frame_size + 1], 1 << weights.mask_bits(polynomial), rate, bits)
  passing.minus(undamaged(frame_size, rate, bits))
}

// A parity test's bias, the chance that it passes less the chance that it fails, is
// (1 - 2 * rate)^weight. The mean of them all is the chance that the whole check passes, by
// MacWilliams's identity. Most weights have no tests, so this takes Horner's rule in strides.
fn mean_bias(counts: [u64], total: Int, rate: Rate, bits: Size) -> Bounds {
  bias = Bounds.of_ratio(rate.denominator.sub(rate.numerator.mul_int(2)), rate.denominator, bits)
  var sum = Bounds.of_int(0, bits), above = counts.size
  for weight, count in reverse counts {
    if count == 0 and weight > 0 { continue }
    sum = sum.times_power(bias, above - weight).plus(Bounds.of_int(Int(count), bits))
    above = weight
  }

  sum.over(Integer.from_int(total))
}

fn undamaged(frame_size: Int, rate: Rate, bits: Size) -> Bounds {
  intact = Bounds.of_ratio(rate.denominator.sub(rate.numerator), rate.denominator, bits)
  Bounds.of_int(1, bits).times_power(intact, frame_size)
}

// Returns the chance that more than `caught` bits flip.
pub fn too_many_flips(frame_size: Int, caught: Caught, rate: Rate, bits: Size) -> Bounds {
  require caught < frame_size

  odds = Bounds.of_ratio(rate.numerator, rate.denominator.sub(rate.numerator), bits)
  var exactly = undamaged(frame_size, rate, bits), more = Bounds.of_int(1, bits).minus(exactly)
  for flips in 1..caught + 1 {
    exactly = exactly.scaled(frame_size - flips + 1).times(odds).over(Integer.from_int(flips))
    more = more.minus(exactly)
  }

  more
}
