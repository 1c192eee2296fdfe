import ./model { NarrowWidth }
import ./polynomial { Width, max_width }
import ./remainders { power_of_x }
import ./samples { drawn, ethernet }

type QuickLength = Int where 1 <= it <= 12

// The plain version, which maps each flip count that can go unnoticed within `longest` bits to its
// shortest example.
fn examples(polynomial: Polynomial, longest: ShortLength) -> Map<Int, Example> {
  changes = List.filled_by(longest, bit => power_of_x(polynomial, polynomial.width + bit))
  var found = Map<Int, Example>(), is_seen = [false; max_width + max_bits + 1]

  // A message with its own check is a set of flips that goes unnoticed. In Gray code, each message
  // is one flip from the last, and the shorter ones come first.
  var message: u64 = 0, check: u64 = 0
  for step in 1..(u64(1) << longest) {
    bit = step.trailing_zeros()
    message ^= u64(1) << bit
    check ^= changes[bit]
    flips = message.count_ones() + check.count_ones()
    if not is_seen[flips] {
      is_seen[flips] = true
      found[flips] =
        Example.from_powers(polynomial, powers_in(check, 0) + powers_in(message, polynomial.width))
    }
  }

  found
}

// Returns the power of x for each bit that's set, where bit 0 is x^lowest.
fn powers_in(bits: u64, lowest: Int) -> List<Int> {
  var powers = List<Int>()
  for bit in 0..64 {
    if (bits >> bit) & 1 == 1 { powers.push(lowest + bit) }
  }

  powers
}

fn lengths_of(found: Map<Int, Example>) -> Map<Int, Int> {
  Map.of(found.values(), example => (example.flips(), example.length))
}

test "it finds the model's shortest lengths" (width: NarrowWidth, seed: u64, longest: QuickLength) {
  polynomial = drawn(width, seed)
  expect lengths_of(examples(polynomial, longest)) == model.shortest_lengths(polynomial, longest)
}

test "Ethernet's check first drops where the published tables say" {
  lengths = lengths_of(examples(ethernet, 13))
  expect lengths[15] == 1 and lengths[12] == 11 and lengths[11] == 13
}

test "the widest check with every term" {
  lengths = lengths_of(examples(Polynomial { width: 64, taps: u64.max_value() }, 4))
  expect lengths[65] == 1 and lengths[2] == 2
}

// Keeps the plain version's examples that no example of fewer flips is as short as.
fn expect_plain_drops(polynomial: Polynomial, longest: ShortLength) {
  all = examples(polynomial, longest).values().sorted_by(it => it.length)
  kept =
    all.filter(it => not all.any(other => other.flips() < it.flips() and other.length <= it.length))
  expect drops(polynomial, longest).map(it => it.positions) == kept.map(it => it.positions)
}

test "the drops have the plain version's examples" (width: Width, seed: u64, longest: QuickLength) {
  expect_plain_drops(drawn(width, seed), longest)
}

test "so do those of real checks, at the lengths that a survey tries" {
  polynomial = each(ethernet, Polynomial { width: 64, taps: u64.max_value() }, drawn(40, 1))
  expect_plain_drops(polynomial, min(worthwhile_length(polynomial), 18))
}
