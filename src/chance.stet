// The chance that a message is damaged and still passes its check, if each bit flips independently.
import big { Integer }
import ./bounds { Bounds }
import ./kind { Caught }
import ./polynomial { Polynomial }
import ./rate { Rate }
import ./ratio { Ratio }
import ./weights { FrameSize }

// Returns the chance itself. It needs the words that `weights.count` does.
pub fn unnoticed(
  polynomial: Polynomial,
  frame_size: FrameSize,
  rate: Rate,
  bits: Size,
  edit words: [u64],
) -> Bounds {
  claim result.exact
    == sum_of_biases(words[..frame_size + 1], 0, rate)
      .over(1 << weights.mask_bits(polynomial))
      .minus(chance_of_flips(frame_size, 0, rate))

  weights.count(polynomial, frame_size, edit words)
  passing = mean_bias(words[..frame_size + 1], 1 << weights.mask_bits(polynomial), rate, bits)
  passing.minus(undamaged(frame_size, rate, bits))
}

// A parity test's bias, the chance that it passes less the chance that it fails, is
// (1 - 2 * rate)^weight. The mean of them all is the chance that the whole check passes, by
// MacWilliams's identity. Most weights have no tests, so this takes Horner's rule in strides.
fn mean_bias(counts: [u64], total: Int, rate: Rate, bits: Size) -> Bounds {
  claim result.exact == sum_of_biases(counts, 0, rate).over(total)

  bias = Bounds.of_ratio(rate.denominator.sub(rate.numerator.mul_int(2)), rate.denominator, bits)
  var sum = Bounds.of_int(0, bits), above = counts.size
  for weight, count in reverse counts {
    invariant weight <= above and (weight > 0 or above == 0)
    invariant sum.exact.times(bias.exact.to_the(above - weight))
      == sum_of_biases(counts, weight, rate)

    proof one_more_factor(sum.exact, bias.exact, above - weight - 1)
    if count == 0 and weight > 0 { continue }
    sum = sum.times_power(bias, above - weight).plus(Bounds.of_int(Int(count), bits))
    above = weight
  }

  sum.over(Integer.from_int(total))
}

fn undamaged(frame_size: Int, rate: Rate, bits: Size) -> Bounds {
  claim result.exact == chance_of_flips(frame_size, 0, rate)

  intact = Bounds.of_ratio(rate.denominator.sub(rate.numerator), rate.denominator, bits)
  Bounds.of_int(1, bits).times_power(intact, frame_size)
}

// Returns the chance that more than `caught` bits flip.
pub fn too_many_flips(frame_size: Int, caught: Caught, rate: Rate, bits: Size) -> Bounds {
  require caught < frame_size
  claim result.exact == chance_of_more(frame_size, caught, rate)

  odds = Bounds.of_ratio(rate.numerator, rate.denominator.sub(rate.numerator), bits)
  var exactly = undamaged(frame_size, rate, bits), more = Bounds.of_int(1, bits).minus(exactly)
  for flips in 1..caught + 1 {
    invariant exactly.exact == chance_of_flips(frame_size, flips - 1, rate)
    invariant more.exact == chance_of_more(frame_size, flips - 1, rate)

    intact = Integer.from_int(frame_size - flips + 1)
    exactly = exactly.scaled(intact).times(odds).over(Integer.from_int(flips))
    more = more.minus(exactly)
  }

  more
}

// The formulas that the code rounds, in exact fractions.

spec fn sum_of_biases(counts: [u64], weight: Int, rate: Rate) -> Ratio {
  decreases counts.size - weight

  count = counts.get(weight) else return Ratio.whole(0)
  (flips, all) = (rate.numerator.value(), rate.denominator.value())
  bias = Ratio { top: all - 2 * flips, bottom: all }
  sum_of_biases(counts, weight + 1, rate).times(bias).plus(Ratio.whole(count))
}

spec fn chance_of_flips(frame_size: Int, flips: Int, rate: Rate) -> Ratio {
  (flipped, all) = (rate.numerator.value(), rate.denominator.value())
  if flips <= 0 {
    return Ratio { top: all - flipped, bottom: all }.to_the(frame_size)
  }

  odds = Ratio { top: flipped, bottom: all - flipped }
  chance_of_flips(frame_size, flips - 1, rate)
    .scaled(frame_size - flips + 1)
    .times(odds)
    .over(flips)
}

spec fn chance_of_more(frame_size: Int, flips: Int, rate: Rate) -> Ratio {
  at_least = if flips <= 0 { Ratio.whole(1) } else { chance_of_more(frame_size, flips - 1, rate) }
  at_least.minus(chance_of_flips(frame_size, flips, rate))
}

proof fn one_more_factor(start: Ratio, base: Ratio, exponent: Int) {
  require exponent >= 0
  claim start.times(base.to_the(exponent + 1)) == start.times(base.to_the(exponent)).times(base)
}
