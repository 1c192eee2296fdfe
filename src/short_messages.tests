import ./model { NarrowWidth }
import ./samples { drawn, ethernet }

type QuickLength = Int where 1 <= it <= 12

fn lengths_of(found: Map<Int, Example>) -> Map<Int, Int> {
  Map.of(found.values(), example => (example.flips(), example.length))
}

test "it finds the model's shortest lengths" (width: NarrowWidth, seed: u64, longest: QuickLength) {
  polynomial = drawn(width, seed)
  expect lengths_of(examples(polynomial, longest)) == model.shortest_lengths(polynomial, longest)
}

test "Ethernet's check first drops where the published tables say" {
  lengths = lengths_of(examples(ethernet, 13))
  expect lengths[15] == 1 and lengths[12] == 11 and lengths[11] == 13
}

test "the widest check with every term" {
  lengths = lengths_of(examples(Polynomial { width: 64, taps: u64.max_value() }, 4))
  expect lengths[65] == 1 and lengths[2] == 2
}
