// Meets in the middle. A set of flips goes unnoticed when its low half and its high half leave the
// same remainder, so this makes a table of low halves and looks up the high ones.
//
// Flips are powers of x here, and a set's span is its highest power minus its lowest. Moving a set
// doesn't change whether it's noticed, so each only has to be tried in one place: where its top is
// a multiple of `stride` below `reach`, and its bottom is less than `stride` above 0. A longer
// stride makes more low halves and fewer high ones, which evens out the work.
import parallel
import ./example { Example }
import ./half { Choice, Half, Shape, SliceBits }
import ./key_table { hash, slot_of }
import ./polynomial { Polynomial }
import ./remainders { times_x }
import ./workspace { Workspace }

// This is fixed, so that what fits in a cap is the same on every machine.
pub const max_workers = 8

// The table of suspects is kept sparse, so that most lookups end at their first slot.
const words_per_suspect = 4 * key_table.words_per_slot

// A round examines the spans above `cleared`, up to `reach`. The other fields only change how much
// time and memory that takes.
pub data Round {
  flips: Int,
  cleared: Size,
  reach: Size,
  stride: Size = 1,
  slice_bits: SliceBits = 0,
  filter_words: Size = 1,
  max_suspects: Size = 1,
}
  where flips >= 3,
    cleared < reach < half.max_count,
    reach >= flips - 1,
    stride >= 1,
    filter_words >= 1,
    max_suspects >= 1

// A low half's offsets are its powers.
pub fn Round.low(self) -> Shape {
  Shape { flips: @flips - @flips / 2, room: @reach + 1 - @flips / 2, anchors: @stride, spacing: 1 }
}

// A high half's offsets count down from `reach`.
pub fn Round.high(self) -> Shape {
  Shape {
    flips: @flips / 2,
    room: @reach + 1 - (@flips - @flips / 2),
    anchors: (@reach - @cleared).ceil_div(@stride),
    spacing: @stride,
  }
}

// Returns how many words all of the round's tables take. The list of keys is only needed to build
// the halves, so the workers reuse its words.
pub fn Round.words(self) -> Size {
  halves = @low().words(@slice_bits) + @high().words(@slice_bits)
  halves + max(@reach + 1, @workers() * @worker_words())
}

pub fn Round.workers(self) -> Int { min(1 << @slice_bits, max_workers) }

fn Round.worker_words(self) -> Int { @filter_words + words_per_suspect * @max_suspects }

// Returns the shortest example in the round, given that there's none within `cleared`.
pub fn shortest(polynomial: Polynomial, round: Round, edit workspace: Workspace) -> Example? {
  proved require round.words() <= workspace.capacity()

  low_end = round.low().words(round.slice_bits)
  high_end = low_end + round.high().words(round.slice_bits)
  powers = workspace.lend(round.words(), (edit words) => {
    meet(
      polynomial,
      round,
      edit words[..low_end],
      edit words[low_end..high_end],
      edit words[high_end..],
    )
  })

  Example.from_powers(polynomial, try powers)
}

// Returns the powers of the set with the least span.
fn meet(
  polynomial: Polynomial,
  round: Round,
  edit low: [u64],
  edit high: [u64],
  edit scratch: [u64],
) -> List<Int>? {
  list_keys(polynomial, edit scratch[..round.reach + 1])
  half.build(edit low, round.low(), round.slice_bits, offset => scratch[offset])
  half.build(edit high, round.high(), round.slice_bits, offset => scratch[round.reach - offset])
  halves = Halves {
    low: Half.view(low, round.low(), round.slice_bits),
    high: Half.view(high, round.high(), round.slice_bits),
    reach: round.reach,
  }

  bounds = List.filled_by(round.workers() + 1, worker => worker * round.worker_words())
  found = parallel.map_parts(edit scratch, bounds, (worker, edit own) => {
    var best: List<Int>? = none
    for slice in worker..1 << round.slice_bits by round.workers() {
      halves.search(
        slice,
        edit own[..round.filter_words],
        edit own[round.filter_words..],
        edit best,
      )
    }

    best
  })

  candidates = found.filter_map(powers => powers)
  candidates.min_by(powers => span(powers))
}

pub fn list_keys(polynomial: Polynomial, edit keys: [u64]) {
  var remainder: u64 = 1
  for edit key in keys {
    key = scramble(remainder)
    remainder = times_x(polynomial, remainder)
  }
}

// Spreads a remainder over the top bits, which choose its slice. Keys have to add up just as their
// remainders do, so this can't be an ordinary hash.
pub fn scramble(remainder: u64) -> u64 {
  var key = remainder
  for _ in 0..4 {
    key ^= key <<% 13
    key ^= key >> 7
    key ^= key <<% 17
  }

  key
}

pub proof fn keys_add_like_remainders(a: u64, b: u64) {
  claim scramble(a ^ b) == scramble(a) ^ scramble(b) by bits
}

// This is the same as `quick.span`, but the quick searches are tested against this module, so it
// has its own.
fn span(powers: [Int]) -> Int { powers[powers.size - 1] - powers[0] }

type Halves { low: Half, high: Half, reach: Size }

// Returns the powers of both halves, or none unless the low one lies wholly below the high one.
// That rules out halves that share a flip, and every set can be split that way.
fn Halves.join(self, low: Choice, high: Choice) -> List<Int>? {
  top_of_low = Int(half.end_of(low)) - 1
  bottom_of_high = @reach - (Int(half.end_of(high)) - 1)
  if top_of_low >= bottom_of_high { return none }
  @low.offsets_of(low).reversed() + @high.offsets_of(high).map(offset => @reach - offset)
}

// A slice's low halves are only kept as a Bloom filter, which is small enough to stay in the cache.
// The few high halves that pass it are suspects, and the low halves are listed again to try those.
fn Halves.search(
  self,
  slice: Int,
  edit filter: [u64],
  edit suspects: [u64],
  edit best: List<Int>?,
) {
  fill_filter(edit filter, @low, slice)
  suspects.fill(0)
  var count = 0
  @high.each_in(slice, (key, high) => {
    (word, bits) = mask_in_filter(key, filter.size)
    if filter[word] & bits == bits {
      if count == suspects.size / words_per_suspect {
        @try_suspects(slice, suspects, edit best)
        suspects.fill(0)
        count = 0
      }

      key_table.add(edit suspects, key, high)
      count += 1
    }
  })

  if count > 0 { @try_suspects(slice, suspects, edit best) }
}

fn Halves.try_suspects(self, slice: Int, suspects: [u64], edit best: List<Int>?) {
  @low.each_in(slice, (key, low) => {
    key_table.each_match(suspects, key, high => {
      if @join(low, high) is some(powers) { keep_shorter(edit best, powers) }
    })
  })
}

fn keep_shorter(edit best: List<Int>?, take powers: List<Int>) {
  if best is some(known) and span(known) <= span(powers) { return }
  best = powers
}

fn fill_filter(edit filter: [u64], low: Half, slice: Int) {
  filter.fill(0)
  low.each_in(slice, (key, _) => {
    (word, bits) = mask_in_filter(key, filter.size)
    filter[word] |= bits
  })
}

// Returns a word of the filter, and a mask of two bits in it.
pub inline fn mask_in_filter(key: u64, words: Size) -> (Int, u64) {
  hashed = hash(key)
  (
    slot_of(hashed, words),
    (u64(1) << Int((hashed >> 20) & 63)) | (u64(1) << Int((hashed >> 26) & 63)),
  )
}
