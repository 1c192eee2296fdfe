import random
import ./model { NarrowWidth }
import ./planting { plant }
import ./samples { drawn, ethernet }

fn span_within(polynomial: Polynomial, reach: Size) -> Int? {
  var workspace = Workspace.new(1 << 20)

  // An earlier search may have left anything there.
  workspace.lend(4096, (edit words) => words.fill(0x5555))
  shortest_sets(polynomial, reach, edit workspace).first()?.last()
}

test "it finds the model's shortest span, and nothing before it" (
  width: NarrowWidth,
  seed: u64,
  beyond: u8,
) {
  polynomial = drawn(width / 2 + 6, seed)
  if model.shortest_lengths(polynomial, 250).get(3) is some(length) {
    shortest = length + polynomial.width - 1
    expect span_within(polynomial, shortest - 1) is none
    expect span_within(polynomial, shortest + beyond) == shortest
  } else {
    expect span_within(polynomial, 249 + polynomial.width) is none
  }
}

test "Ethernet's check first misses three flips at the published length" {
  expect span_within(ethernet, 91_638) is none
  expect span_within(ethernet, each(91_639, 100_000)) == 91_608 + 31
}

test "every 9-bit polynomial, though some need a second walk" {
  polynomial = Polynomial { width: 9, taps: 2 * u64(each(0..256)) + 1 }
  expect span_within(polynomial, 108)
    == model.shortest_lengths(polynomial, 100).get(3).map(length => length + 8)
}

test "it finds three flips that were planted in a wide check" (seed: u64) {
  var rng = random.new(seed), workspace = Workspace.new(1 << 20)
  planted = plant(3, 100, 600, edit rng)
  for _ in 0..6 {
    (_, reach) = planted.range_around(edit rng)
    expect planted.is_matched_by(shortest_sets(planted.polynomial, reach, edit workspace))
  }
}
