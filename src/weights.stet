// Counts a check's parity tests by their weight, which is all that its chances depend on.
//
// Each mask on the remainder gives a parity test. It covers those bits of the frame whose
// remainders have an odd number of ones under the mask, and its weight is how many bits that is.
// (These are the words of the dual code.)
//
// There are two ways to count them:
// - There are 2^width masks, so they're weighed a block at a time by a Walsh-Hadamard transform. A
//   mask's top bits choose its block, the middle ones its row, and the low three its lane.
// - A message that's no longer than its check has no more unnoticed changes than there are masks.
//   So those are listed instead, and the tests' counts follow from theirs.
import parallel
import ./polynomial { Polynomial }
import ./remainders { times_x }

// Chances are worked out up to these limits.
pub const max_width = 32
pub const max_length = 1 << 20

// The bits in a message and its check.
pub type FrameSize = Int where 2 <= it <= max_length + max_width

// A row has eight lanes of 32 bits. While they're summed, a negative lane borrows from the one
// above it, and none is negative in the end.
const lane_bits = 3
const row_words = 4

// This keeps a worker's tables to 12 MB for the longest frame.
const max_row_bits = 17

// A narrower check would take longer to share among cores than to count.
pub const max_quick_width = 20

// Even the narrowest check fills a row, and then each of its tests is counted several times.
pub fn mask_bits(polynomial: Polynomial) -> Int { max(polynomial.width, lane_bits) }

// Filling a block takes a pass over the frame, so it has several times as many lanes as that has
// bits.
fn row_bits(polynomial: Polynomial, frame_size: FrameSize) -> Int {
  min(min(mask_bits(polynomial) - lane_bits, u64(frame_size).bit_width() - 1), max_row_bits)
}

// Returns how many words one worker needs, for its counts and a block's rows.
//
// The listing has no rows, but is charged for them on purpose. This figure decides which chances
// read `at most` under a small cap, and that mustn't depend on the way that they're counted.
pub fn words_needed(polynomial: Polynomial, frame_size: FrameSize) -> Size {
  frame_size + 1 + (row_words << row_bits(polynomial, frame_size))
}

// Sets words[weight] to the number of masks whose test has that weight, from 0 to `frame_size`.
// It uses as many workers as there are words for.
pub fn count(polynomial: Polynomial, frame_size: FrameSize, edit words: [u64]) {
  require polynomial.width <= max_width, words.size >= words_needed(polynomial, frame_size)

  is_quick = polynomial.width <= max_quick_width
  team = if is_quick { 1 } else { words.size / words_needed(polynomial, frame_size) }
  if frame_size - polynomial.width <= polynomial.width {
    count_by_listing(polynomial, frame_size, team, edit words)
  } else {
    count_by_transform(polynomial, frame_size, team, edit words)
  }
}

fn count_by_transform(polynomial: Polynomial, frame_size: FrameSize, team: Int, edit words: [u64]) {
  blocks = 1 << (mask_bits(polynomial) - lane_bits - row_bits(polynomial, frame_size))
  own = words_needed(polynomial, frame_size)
  tally_blocks(blocks, team, frame_size, own, edit words, (block, edit part) => {
    part.edit_split(frame_size + 1, (edit counts, edit rows) => {
      fill(polynomial, frame_size, block, edit rows)
      transform(edit rows)
      tally(rows, edit counts)
    })
  })
}

// A block of changes is long enough to be worth handing to another core.
const message_block_bits = 16

fn count_by_listing(polynomial: Polynomial, frame_size: FrameSize, team: Int, edit words: [u64]) {
  length = frame_size - polynomial.width
  low_bits = min(length, message_block_bits)
  (blocks, own) = (1 << (length - low_bits), frame_size + 1)
  tally_blocks(blocks, team, frame_size, own, edit words, (block, edit counts) => {
    tally_changes(polynomial, block, low_bits, edit counts)
  })

  changes_to_tests(edit words[..own], length, mask_bits(polynomial) - polynomial.width)
}

// Divides the blocks among up to `team` workers, and then adds up their counts. Each has `own`
// words, which begin with a count for each weight from 0 to `frame_size`.
inline fn tally_blocks(
  blocks: Int,
  team: Int,
  frame_size: FrameSize,
  own: Size,
  edit words: [u64],
  tally_block: pure fn(u64, edit [u64]),
) {
  workers = min(team, blocks)
  bounds = List.filled_by(workers + 1, worker => worker * own)
  parallel.parts(edit words, bounds, (worker, edit part) => {
    part[..frame_size + 1].fill(0)
    for block in worker..blocks by workers { tally_block(u64(block), edit part) }
  })

  for worker in 1..workers {
    for weight in 0..=frame_size { words[weight] += words[worker * own + weight] }
  }
}

// The unnoticed changes are the polynomial's multiples. This counts them by their flips, for the
// multipliers that have `block` above their low bits, in Gray code.
simd fn tally_changes(polynomial: Polynomial, block: u64, low_bits: Int, edit counts: [u64]) {
  itself = (u64(1) << polynomial.width) | polynomial.taps
  var change: u64 = 0
  for bit in 0..block.bit_width() {
    if (block >> bit) & 1 == 1 { change ^= itself << (low_bits + bit) }
  }

  counts[change.count_ones()] += 1
  for step in 1..u64(1) << low_bits {
    change ^= itself <<% step.trailing_zeros()
    counts[change.count_ones()] += 1
  }
}

// Turns the counts of changes into those of tests, each of which is counted 2^spare_bits times. By
// MacWilliams's identity, they're the coefficients of the mean, over all changes, of
// (1 - z)^flips * (1 + z)^(the other bits). That's summed by Horner's rule.
fn changes_to_tests(edit counts: [u64], length: Int, spare_bits: Int) {
  var sum = [i128(0); 2 * max_width + 1], power = [0; 2 * max_width + 1]
  (sum[0], power[0]) = (counts[0], 1)
  for flips in 1..counts.size {
    for i in reverse 1..flips + 1 {
      sum[i] += sum[i - 1]
      power[i] -= power[i - 1]
    }

    for i in 0..=flips { sum[i] += i128(counts[flips]) * power[i] }
  }

  for weight, edit tests in counts { tests = u64(sum[weight] >> length) << spare_bits }
}

// What a bit adds to its row: 1 to each lane whose test covers it, and -1 to the others. The index
// is the remainder's low bits, and above them the parity of its top bits under the block's mask.
const votes = all_votes()

fn all_votes() -> [[u64; row_words]; 16] {
  var rows = [[u64(0); row_words]; 16]
  for index in 0..16 {
    for word in 0..row_words {
      rows[index][word] = vote(index, 2 * word) +% (vote(index, 2 * word + 1) <<% 32)
    }
  }

  rows
}

fn vote(index: Int, lane: Int) -> u64 {
  if u64(index & (lane | 8)).count_ones() % 2 == 1 { 1 } else { u64.max_value() }
}

simd fn fill(polynomial: Polynomial, frame_size: FrameSize, block: u64, edit rows: [u64]) {
  // The first row is added to every row, so each lane's sum ends up as twice its weight.
  rows.fill(0)
  rows[..row_words].fill(u64(frame_size) * 0x1_0000_0001)

  last_row = u64(rows.size / row_words - 1)
  top_mask = block << (lane_bits + last_row.bit_width())
  var remainder: u64 = 1
  for _ in 0..frame_size {
    parity = (remainder & top_mask).count_ones() & 1
    cast = votes[(parity << lane_bits) | Int(remainder & 7)]
    at = row_words * Int((remainder >> lane_bits) & last_row)
    edit row = rows[at..at + row_words]
    for k in 0..row_words { row[k] = row[k] +% cast[k] }
    remainder = times_x(polynomial, remainder)
  }
}

// Makes each row the sum of them all, less those whose number has odd parity under its own.
simd fn transform(edit rows: [u64]) {
  var step = row_words
  while step < rows.size {
    for at in 0..rows.size by 2 * step {
      mix(edit rows[at..at + step], edit rows[at + step..at + 2 * step])
    }

    step *= 2
  }
}

inline fn mix(edit low: [u64], edit high: [u64]) {
  require low.size == high.size

  for i in 0..low.size { (low[i], high[i]) = (low[i] +% high[i], low[i] -% high[i]) }
}

// As a `simd fn` it's compiled on its own, which gives it a tighter loop than when it's inlined.
simd fn tally(rows: [u64], edit counts: [u64]) {
  for lanes in rows {
    counts[Int(u32.wrap(lanes) >> 1)] += 1
    counts[Int(lanes >> 33)] += 1
  }
}
