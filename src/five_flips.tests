import random
import ./model { NarrowWidth }
import ./planting { plant }
import ./samples { drawn, ethernet }

type Few = Int where 1 <= it <= 12

fn sets_within(
  polynomial: Polynomial,
  cleared: Size,
  reach: Size,
  cores: Size = 1,
) -> List<Powers> {
  var workspace = Workspace.new(1 << 20, cores)

  // An earlier search may have left anything there.
  workspace.lend(4096, (edit words) => words.fill(0x5555))
  shortest_sets(polynomial, cleared, reach, edit workspace).sorted()
}

test "it finds all of the model's shortest sets, and nothing before them" (
  width: NarrowWidth,
  seed: u64,
  below: Few,
  beyond: Few,
) {
  polynomial = drawn(width / 2 + 6, seed)
  length = model.shortest_lengths(polynomial, 13).get(5) else return
  span = length + polynomial.width - 1
  cleared = max(span - below, polynomial.width - 1)
  expect sets_within(polynomial, cleared, span - 1).is_empty()
  expect sets_within(polynomial, cleared, span + beyond - 1)
    == model.sets_of_span(polynomial, 5, span)
}

test "Ethernet's check first misses five flips at the published length" {
  expect quick.span(sets_within(ethernet, each(40, 299), each(300, 4000))[0]) == 269 + 31
}

test "workers that share a step find what one finds alone" {
  polynomial = drawn(37, 1)
  alone = sets_within(polynomial, 100, 3000)
  expect not alone.is_empty() and sets_within(polynomial, 100, 3000, 3) == alone
}

// A narrow window makes hundreds of marks, each of which adds up to 0 with itself.
test "a step with many marks isn't given up" {
  polynomial = drawn(26, 7)
  step = Step { width: 26, cleared: 100, reach: 200, window: 2, group_bits: 4 }
  shared = step.shared_words()
  var words = List.filled(shared + step.worker_words(), u64(0))
  build(polynomial, step, edit words[..shared])
  expect search(step, words[..shared], edit words[shared..], 1).sets.sorted()
    == sets_within(polynomial, 100, 200)
}

test "however little room a worker has, it misses nothing without saying that it's crowded" {
  step = Step.of(32, 200, 320)
  shared = step.shared_words()
  var words = List.filled(shared + step.worker_words(), u64(0)), refusals = 0
  build(ethernet, step, edit words[..shared])
  expected = sets_within(ethernet, 200, 320)
  for room in 0..step.max_halves() by 50 {
    end = words.size - step.max_halves() + room
    shortest = search(step, words[..shared], edit words[shared..end], 1) catch Crowded(_) {
      refusals += 1
      continue
    }

    expect shortest.sets.sorted() == expected
  }

  expect not expected.is_empty() and 0 < refusals < step.max_halves() / 50
}

// This search is only chosen for checks of over 32 bits, and beyond a reach of 800. Returns false
// if it gave up, as it may on a very regular polynomial.
fn expect_planted_set(seed: u64) -> Bool {
  var rng = random.new(seed)
  planted = plant(5, 300, 3000, edit rng)
  for _ in 0..6 {
    (cleared, reach) = planted.range_around(edit rng)
    sets = sets_within(planted.polynomial, cleared, reach, 1 + rng.below(4)) catch _ {
      return false
    }

    expect planted.is_matched_by(sets)
  }

  true
}

test "it never misses five flips that were planted in a wide check" (seed: u64) {
  set_time_limit(120s)
  _ = expect_planted_set(seed)
}

test "it doesn't give up on ordinary planted sets" { expect expect_planted_set(u64(each(0..8))) }
