import ./chance_model { Fraction, drawn_rate }
import ./samples { drawn }

const bits = 3000

fn expect_close_bounds(found: Bounds, exact: Fraction) {
  unit = Integer.from_int(1).shl(bits)
  expect Fraction { top: found.low, bottom: unit }.is_at_most(exact)
  expect exact.is_at_most(Fraction { top: found.high, bottom: unit })
  expect found.high.sub(found.low).shl(200).compare(found.low) < 0
}

type TinyWidth = Int where 1 <= it <= 6
type Short = Int where 1 <= it <= 40

test "a chance is the model's" (width: TinyWidth, seed: u64, length: Short, a: u8, b: u8) {
  (polynomial, rate) = (drawn(width, seed), drawn_rate(a, b))
  var words = List.filled(weights.words_needed(polynomial, length + width), u64(0))
  expect_close_bounds(
    unnoticed(polynomial, length + width, rate, bits, edit words),
    chance_model.unnoticed(polynomial, length, rate),
  )
}

test "so is the chance of too many flips" (caught: Short, more: Short, a: u8, b: u8) {
  rate = drawn_rate(a, b)
  expect_close_bounds(
    too_many_flips(caught + more, caught, rate, bits),
    chance_model.more_flips(caught + more, caught, rate),
  )
}
