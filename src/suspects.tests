import ./half { Choice, Half }
import ./samples { drawn }

// A high half's offsets, and how many suspects the meeting lists before it.
data Listed { offsets: List<Int>, before: Int }

// The plain version builds the meeting's own tables, and the whole filter. It returns every
// `step`-th high half in the slice, and the suspects on each side of the end of a batch.
fn plain_listing(polynomial: Polynomial, round: Round, slice: Int, step: Int) -> List<Listed> {
  var keys = List.filled(round.reach + 1, u64(0)), filter = List.filled(round.filter_words, u64(0))
  var low = List.filled(round.low().words(round.slice_bits), u64(0))
  var high = List.filled(round.high().words(round.slice_bits), u64(0))
  meeting.list_keys(polynomial, edit keys)
  half.build(edit low, round.low(), round.slice_bits, offset => keys[offset])
  half.build(edit high, round.high(), round.slice_bits, offset => keys[round.reach - offset])
  Half.view(low, round.low(), round.slice_bits).each_in(slice, (key, _) => {
    (word, bits) = mask_in_filter(key, filter.size)
    filter[word] |= bits
  })

  highs = Half.view(high, round.high(), round.slice_bits)
  var listed = List<Listed>(), before = 0, number = 0
  highs.each_in(slice, (key, choice) => {
    (word, bits) = mask_in_filter(key, filter.size)
    is_suspect = filter[word] & bits == bits
    if number % step == 0 or (is_suspect and (before + 1) % round.max_suspects <= 1) {
      listed.push(Listed { offsets: highs.offsets_of(choice).reversed(), before })
    }

    before += Int(is_suspect)
    number += 1
  })

  listed
}

fn expect_plain_batches(
  polynomial: Polynomial,
  round: Round,
  slice: Int,
  listed: [Listed],
  first_piece: Size,
) {
  var workspace = Workspace.new(1 << 20)
  expect batches(
    polynomial,
    round,
    slice,
    listed.map(it => it.offsets),
    edit workspace,
    first_piece,
  ) == listed.map(it => it.before / round.max_suspects)
}

type Flips = Int where 4 <= it <= 10
type Few = Int where 1 <= it <= 9
type FewBits = Int where 0 <= it <= 3

test "each high half is in the meeting's batch, in pieces of any size" (
  flips: Flips,
  seed: u64,
  tuning: [Few; 5],
  slice_bits: FewBits,
) {
  [stride, filter_size, max_suspects, spare, piece_size] = tuning
  (polynomial, slice) = (drawn(10 + spare, seed), Int(seed % (u64(1) << slice_bits)))
  filter_words = filter_size.pow(3)
  round = Round {
    flips,
    cleared: flips - 1,
    reach: flips + spare + 3,
    stride,
    slice_bits,
    filter_words,
    max_suspects,
  }

  expect_plain_batches(
    polynomial,
    round,
    slice,
    plain_listing(polynomial, round, slice, 7),
    piece_size * filter_size,
  )
}

// The filter is crowded, so that there are enough suspects for part of it to settle a batch.
test "a half that's settled early is in the meeting's batch, and so is one at a batch's end" {
  set_time_limit(120s)
  polynomial = drawn(64, each(1, 2))
  round = Round {
    flips: 8,
    cleared: 40,
    reach: 60,
    stride: 1,
    filter_words: 1600,
    max_suspects: 40_000,
  }

  listed = plain_listing(polynomial, round, 0, 25_000)
  var workspace = Workspace.new(1 << 20)
  quarter = Piece { round, slice: 0, first: 0, size: 400 }
  early = quarter.count_suspects(polynomial, listed.map(it => it.offsets), edit workspace)
    .map(count => batch_of(count, 400, round))
  expect early.has(0) and early.has(1) and early.has(none)
  for i, batch in early {
    expect batch is none or batch == listed[i].before / round.max_suspects
  }

  expect_plain_batches(polynomial, round, 0, listed, 400)
}

test "a count is only trusted early if it's far from the end of a batch" {
  round = Round { flips: 14, cleared: 87, reach: 99, filter_words: 1000, max_suspects: 1_000_000 }
  expect [0, 9000, 49_000, 100_000, 150_000].map(count => batch_of(count, 100, round))
    == [0, 0, 0, none, 1]
  expect batch_of(each(97_000, 103_000), 100, round) is none and batch_of(0, 1, round) == 0
  expect batch_of(0, 1, Round { ..round, max_suspects: 100_000 }) is none
  expect batch_of(999_999, 1000, round) == 0 and batch_of(1_000_000, 1000, round) == 1
}

test "it gives up when a piece doesn't fit" {
  round = Round { flips: 4, cleared: 10, reach: 20, filter_words: 1000 }
  var workspace = Workspace.new(8000)
  expect batches(drawn(16, 1), round, 0, [[0, 5]], edit workspace) fails Unsuited {}
}
