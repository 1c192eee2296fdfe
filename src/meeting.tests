import ./model { NarrowWidth }
import ./samples { drawn, ethernet }

type Flips = Int where 3 <= it <= 8
type Few = Int where 1 <= it <= 9
type FewBits = Int where 0 <= it <= 4
type Shortfall = Int where 0 <= it <= 9

// How a round is tuned must never change its answer.
data Tuning { stride: Few, slice_bits: FewBits, filter_words: Few, max_suspects: Few }

fn tuned(flips: Int, cleared: Size, reach: Size, tuning: Tuning) -> Round {
  Tuning { stride, slice_bits, filter_words, max_suspects } = tuning
  Round { flips, cleared, reach, stride, slice_bits, filter_words, max_suspects }
}

fn run_round(polynomial: Polynomial, round: Round) -> Example? {
  var workspace = Workspace.new(round.words() * 8)

  // An earlier search may have left anything there.
  workspace.lend(round.words(), (edit words) => words.fill(u64.max_value()))
  shortest(polynomial, round, edit workspace)
}

test "it finds the model's shortest length, and nothing before it" (
  width: NarrowWidth,
  seed: u64,
  flips: Flips,
  tuning: Tuning,
  below: Few,
  beyond: Shortfall,
) {
  polynomial = drawn(width, seed)
  longest = 80 / flips
  length = model.shortest_lengths(polynomial, longest).get(flips)
  first_span = (length else longest + 1) + width - 1
  cleared = max(first_span - below, 0)
  if cleared < first_span - 1 and first_span >= flips {
    expect run_round(polynomial, tuned(flips, cleared, first_span - 1, tuning)) is none
  }

  if length is some(expected) {
    found = run_round(polynomial, tuned(flips, cleared, first_span + beyond, tuning))
    expect found?.length == expected and found?.flips() == flips
  }
}

test "four flips first go unnoticed by Ethernet's check at the published length" {
  round = Round {
    flips: 4,
    cleared: 0,
    reach: 3500,
    stride: each(7, 40),
    slice_bits: each(0, 5),
    filter_words: 4096,
    max_suspects: 4096,
  }

  expect run_round(ethernet, round)?.length == 2975
}
