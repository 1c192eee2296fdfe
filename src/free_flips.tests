import random
import ./model { NarrowWidth }
import ./planting { plant }
import ./samples { drawn, ethernet }

type Flips = Int where 4 <= it <= 9
type Few = Int where 1 <= it <= 9

fn sets_within(polynomial: Polynomial, flips: Int, cleared: Size, reach: Size) -> List<Powers> {
  var workspace = Workspace.new(1 << 20)

  // An earlier search may have left anything there.
  workspace.lend(4096, (edit words) => words.fill(0x5555))
  shortest_sets(polynomial, flips, cleared, reach, edit workspace).sorted()
}

// Narrow checks have many sums of free powers, and fewer flips often go unnoticed too.
test "it finds all of the model's shortest sets, and nothing before them" (
  width: NarrowWidth,
  seed: u64,
  flips: Flips,
  below: Few,
  beyond: Few,
) {
  polynomial = drawn(width, seed)
  if flips > width { return }
  length = model.shortest_lengths(polynomial, 12).get(flips) else return
  span = length + width - 1
  cleared = max(span - below, width - 1)
  expect sets_within(polynomial, flips, cleared, span - 1).is_empty()
  expect sets_within(polynomial, flips, cleared, span + beyond - 1)
    == model.sets_of_span(polynomial, flips, span)
}

test "Ethernet's check first misses each count at the published length" {
  (flips, length) = each((4, 2975), (5, 269), (6, 172), (7, 92), (8, 58), (9, 35), (10, 22))
  expect quick.span(sets_within(ethernet, flips, 40, 4000)[0]) == length + 31
}

test "workers that share a pass find what one finds alone" {
  (flips, cleared) = each((5, 290), (6, 200), (7, 120), (8, 85))
  pass = Pass.after(32, flips, cleared, 4000)
  var remainders = List.filled(pass.top() + 1, u64(0))
  var scratch = List.filled(3 * pass.worker_words(), u64(0))
  list_remainders(ethernet, edit remainders, 0)
  alone = search(pass, remainders, edit scratch, 1).sets
  expect not alone.is_empty() and search(pass, remainders, edit scratch, each(2, 3)).sets == alone
}

// The list of halves comes last in a worker's words, so that's what gets shorter.
test "a worker that's short of room misses nothing without saying that it's crowded" {
  pass = Pass.after(32, 6, 200, 4000)
  var remainders = List.filled(pass.top() + 1, u64(0))
  var scratch = List.filled(pass.worker_words(), u64(0)), size = scratch.size
  list_remainders(ethernet, edit remainders, 0)
  expected = search(pass, remainders, edit scratch, 1).sets
  expect not expected.is_empty()
  loop {
    size -= 50
    shortest = search(pass, remainders, edit scratch[..size], 1) catch Crowded(_) { return }
    expect shortest.sets == expected
  }
}

test "it gives up when its tables don't fit" {
  var workspace = Workspace.new(4096)
  expect shortest_sets(ethernet, 4, 40, 4000, edit workspace) fails quick.Unsuited {}
}

// Longer spans than these take too long in a test.
table longest_planted(flips: Int) -> Int {
  4     => 3000
  5     => 900
  6     => 600
  7     => 250
  8..=9 => 130
  else  => 80
}

// Returns false if the search gave up, as it may on a very regular polynomial.
fn expect_planted_set(flips: Int, seed: u64) -> Bool {
  var rng = random.new(seed)
  planted = plant(flips, 65, longest_planted(flips), edit rng)
  for _ in 0..6 {
    (cleared, reach) = planted.range_around(edit rng)
    sets = sets_within(planted.polynomial, flips, cleared, reach) catch _ { return false }
    expect planted.is_matched_by(sets)
  }

  true
}

test "it never misses flips that were planted in a wide check" (seed: u64) {
  set_time_limit(120s)
  for flips in 4..=10 { _ = expect_planted_set(flips, seed) }
}

test "it doesn't give up on ordinary planted sets" {
  set_time_limit(120s)
  expect expect_planted_set(each(4..=12), u64(each(0..3)))
}
