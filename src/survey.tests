import ./model { NarrowWidth }
import ./samples { ccitt, drawn }

type ModelLength = Int where 1 <= it <= 150

test "the truth lies between what's promised and the example" (
  width: NarrowWidth,
  seed: u64,
  longest: ModelLength,
  memory: u16,
) {
  polynomial = drawn(width, seed)
  shortest = model.shortest_lengths(polynomial, longest)
  found = survey(polynomial, longest, memory)
  for length in 1..=longest {
    expect found.caught(length) <= model.caught(shortest, length) <= found.caught_at_best(length)
  }
}

test "a parity bit catches one flip at any length" {
  found = survey(Polynomial { width: 1, taps: 1 }, profile.max_length, 0)
  expect found.caught(profile.max_length) == 1 and found.example(1).positions == [0, 1]
}

test "short messages are settled with no tables" { expect survey(ccitt, 99, 0).caught(9) == 3 }
