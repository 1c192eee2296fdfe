import ./model { NarrowWidth }
import ./samples { ccitt, drawn, ethernet }

type ModelLength = Int where 1 <= it <= 150
type TightMemory = Int where 0 <= it <= 4000

fn survey_within(polynomial: Polynomial, longest: Length, memory: Int) -> Profile {
  var workspace = Workspace.new(memory)
  survey(polynomial, longest, edit workspace)
}

test "the truth lies between what's promised and the example" (
  width: NarrowWidth,
  seed: u64,
  longest: ModelLength,
  memory: TightMemory,
) {
  polynomial = drawn(width, seed)
  shortest = model.shortest_lengths(polynomial, longest)
  found = survey_within(polynomial, longest, memory)
  for length in 1..=longest {
    expect found.caught(length) <= model.caught(shortest, length) <= found.caught_at_best(length)
  }
}

test "with enough memory, nothing is unknown" (
  width: NarrowWidth,
  seed: u64,
  longest: ModelLength,
) {
  polynomial = drawn(width, seed)
  shortest = model.shortest_lengths(polynomial, longest)
  for stretch in survey_within(polynomial, longest, 1 << 20).stretches(longest) {
    expect stretch.caught == model.caught(shortest, stretch.first)
    expect stretch.caught == model.caught(shortest, stretch.last)
    expect stretch.example.flips() == stretch.caught + 1 and stretch.example.length == stretch.first
  }
}

// Returns the last length of each stretch, and the fewest flips that go unnoticed in it.
fn distances(polynomial: Polynomial, longest: Length) -> List<(Int, Int)> {
  stretches = survey_within(polynomial, longest, 64 << 20).stretches(longest)
  expect stretches.all(stretch => stretch.example.flips() == stretch.caught + 1)
  stretches.map(stretch => (stretch.last, stretch.example.flips()))
}

// The figures are from Koopman, "32-Bit Cyclic Redundancy Codes for Internet Applications" (2002).
test "Ethernet's check has the published distances" {
  expect distances(ethernet, 100_000) == [
    (10, 15),
    (12, 12),
    (21, 11),
    (34, 10),
    (57, 9),
    (91, 8),
    (171, 7),
    (268, 6),
    (2974, 5),
    (91_607, 4),
    (100_000, 3),
  ]
}

test "Koopman's check has the published distances" {
  found = distances(Polynomial.parse("koopman:0xBA0DC66B"), 120_000)
  expect found.last_items(4) == [(152, 8), (16_360, 6), (114_663, 4), (120_000, 2)]
}

test "a parity bit catches one flip at any length" {
  found = survey_within(Polynomial { width: 1, taps: 1 }, profile.max_length, 0)
  expect found.caught(profile.max_length) == 1 and found.example(1).positions == [0, 1]
}

test "short messages are settled with no tables" {
  expect survey_within(ccitt, 99, 0).caught(9) == 3
}
