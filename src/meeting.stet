// Meets in the middle. A set of flips goes unnoticed when its low half and its high half leave the
// same remainder, so this makes a table of low halves and looks up the high ones.
//
// Flips are powers of x here, and a set's span is its highest power minus its lowest. Moving a set
// doesn't change whether it's noticed, so each only has to be tried in one place: where its top is
// a multiple of `stride` below `reach`, and its bottom is less than `stride` above 0. A longer
// stride makes more low halves and fewer high ones, which evens out the work.
import hint
import parallel
import ./example { Example }
import ./half { Choice, Half, Shape, SliceBits }
import ./key_table { KeyTable, hash, slot_of }
import ./polynomial { Polynomial }
import ./remainders { times_x }

// This is fixed, so that what fits in a cap is the same on every machine.
pub const max_workers = 8

const slots_per_suspect = 8
const suspect_bytes = 8 + key_table.bytes_per_key + slots_per_suspect * key_table.bytes_per_slot

// A round examines the spans above `cleared`, up to `reach`. The other fields only change how much
// time and memory that takes.
pub data Round {
  flips: Int,
  cleared: Size,
  reach: Size,
  stride: Size = 1,
  slice_bits: SliceBits = 0,
  filter_words: Size = 1,
  max_suspects: Size = 1,
}
  where flips >= 3,
    cleared < reach < half.max_count,
    reach >= flips - 1,
    stride >= 1,
    filter_words >= 1,
    max_suspects >= 1

// A low half's offsets are its powers.
pub fn Round.low(self) -> Shape {
  Shape { flips: @flips - @flips / 2, room: @reach + 1 - @flips / 2, anchors: @stride, spacing: 1 }
}

// A high half's offsets count down from `reach`.
pub fn Round.high(self) -> Shape {
  Shape {
    flips: @flips / 2,
    room: @reach + 1 - (@flips - @flips / 2),
    anchors: (@reach - @cleared).ceil_div(@stride),
    spacing: @stride,
  }
}

// Returns the size of all the tables that `shortest` makes.
pub fn Round.bytes(self) -> F64 {
  keys = F64(8 * (@reach + 1))
  halves = @low().bytes(@slice_bits) + @high().bytes(@slice_bits)
  worker = 8.0 * F64(@filter_words) + F64(suspect_bytes) * F64(@max_suspects)
  keys + halves + F64(@workers()) * worker
}

fn Round.workers(self) -> Int { min(1 << @slice_bits, max_workers) }

// Returns the shortest example in the round, given that there's none within `cleared`.
pub fn shortest(polynomial: Polynomial, round: Round) -> Example? {
  keys = keys_of_powers(polynomial, round.reach + 1)
  halves = Halves {
    low: Half.new(round.low(), round.slice_bits, offset => keys[offset]),
    high: Half.new(round.high(), round.slice_bits, offset => keys[round.reach - offset]),
    reach: round.reach,
  }

  found = parallel.filled_by(round.workers(), first => {
    var worker = Worker.new(round)
    for slice in first..1 << round.slice_bits by round.workers() { worker.search(halves, slice) }
    take worker.best
  })

  candidates = found.filter_map(powers => powers)
  Example.from_powers(polynomial, try candidates.min_by(powers => span(powers)))
}

fn keys_of_powers(polynomial: Polynomial, count: Size) -> List<u64> {
  var keys = List.filled(count, u64(0)), remainder: u64 = 1
  for edit key in keys {
    key = scramble(remainder)
    remainder = times_x(polynomial, remainder)
  }

  keys
}

// Spreads a remainder over the top bits, which choose its slice. Keys have to add up just as their
// remainders do, so this can't be an ordinary hash.
fn scramble(remainder: u64) -> u64 {
  var key = remainder
  for _ in 0..4 {
    key ^= key <<% 13
    key ^= key >> 7
    key ^= key <<% 17
  }

  key
}

pub proof fn keys_add_like_remainders(a: u64, b: u64) {
  claim scramble(a ^ b) == scramble(a) ^ scramble(b) by bits
}

// The powers are in rising order.
fn span(powers: [Int]) -> Int { powers[powers.size - 1] - powers[0] }

type Halves { low: Half, high: Half, reach: Size }

// Returns the powers of both halves, or none unless the low one lies wholly below the high one.
// That rules out halves that share a flip, and every set can be split that way.
fn Halves.join(self, low: Choice, high: Choice) -> List<Int>? {
  if Int(low.last) >= @reach - high.last { return none }
  @low.offsets_of(low).reversed() + @high.offsets_of(high).map(offset => @reach - offset)
}

// A slice's low halves are only kept as a Bloom filter, which is small enough to stay in the cache.
// The few high halves that pass it are suspects, and the low halves are listed again to try those.
type Worker { filter: List<u64>, suspect_keys: KeyTable, suspects: List<Choice>, best: List<Int>? }

fn Worker.new(round: Round) -> Worker {
  Worker {
    filter: List.filled(round.filter_words, u64(0)),
    suspect_keys: KeyTable.new(round.max_suspects, slots: slots_per_suspect * round.max_suspects),
    suspects: List.filled(round.max_suspects, Choice { stem: 0, last: 0 }),
    best: none,
  }
}

fn Worker.search(edit self, halves: Halves, slice: Int) {
  fill_filter(edit @filter, halves.low, slice)
  halves.high.each_in(slice, (key, high) => {
    (word, bits) = place_in_filter(key, @filter.size)
    if @filter[word] & bits == bits { @add_suspect(halves, slice, key, high) }
  })

  if @suspect_keys.size > 0 { @try_suspects(halves, slice) }
}

fn Worker.add_suspect(edit self, halves: Halves, slice: Int, key: u64, high: Choice) {
  hint.no_inline()
  if @suspect_keys.is_full() { @try_suspects(halves, slice) }
  @suspects[@suspect_keys.size] = high
  @suspect_keys.add(key)
}

fn Worker.try_suspects(edit self, halves: Halves, slice: Int) {
  hint.no_inline()
  halves.low.each_in(slice, (key, low) => {
    @suspect_keys.each_match(key, number => {
      if halves.join(low, @suspects[number]) is some(powers) { keep_shorter(edit @best, powers) }
    })
  })

  @suspect_keys.clear()
}

fn keep_shorter(edit best: List<Int>?, take powers: List<Int>) {
  if best is some(known) and span(known) <= span(powers) { return }
  best = powers
}

fn fill_filter(edit filter: [u64], low: Half, slice: Int) {
  filter.fill(0)
  low.each_in(slice, (key, _) => {
    (word, bits) = place_in_filter(key, filter.size)
    filter[word] |= bits
  })
}

// Returns a word of the filter, and two bits in it.
inline fn place_in_filter(key: u64, words: Size) -> (Int, u64) {
  hashed = hash(key)
  (
    slot_of(hashed, words),
    (u64(1) << Int((hashed >> 20) & 63)) | (u64(1) << Int((hashed >> 26) & 63)),
  )
}
