// Chooses among sets of flips that have the same span. The report shows the one that the plain
// meeting would come to first, so that it doesn't depend on which search found them.
import ./half { Shape, SliceBits, slice_of }
import ./meeting { Round, place_in_filter }
import ./polynomial { Polynomial }
import ./quick { Powers, Unsuited, span }
import ./remainders { power_of_x }
import ./workspace { Workspace }

// A set where the round would place it. Its halves are their offsets, in rising order.
type Placed { powers: Powers, slice: Int, low: List<Int>, high: List<Int> }

// The round goes by worker, by slice, by batch of suspects and then by low half. The batches take
// work to count, so that's left until they could change the answer.
pub fn first_met(
  polynomial: Polynomial,
  round: Round,
  sets: [Powers],
  edit workspace: Workspace,
) -> Powers {
  claim if succeeds { sets.has(result) }

  var placed = sets.map(powers => place(polynomial, round, powers))
  placed.sort_by(it => (it.slice % round.workers(), it.slice, listing_order(it.high)))
  slice = placed[0].slice
  placed.retain(it => it.slice == slice)

  // Any set after the first low half is in the same batch or a later one, so it can't win.
  placed.truncate(first_by_low_half(placed) + 1)
  if placed.size == 1 { return placed[0].powers }

  keys = round.reach + 1
  if keys + round.filter_words > workspace.capacity() { fail Unsuited {} }
  in_first_batch = workspace.lend(keys + round.filter_words, (edit words) => {
    meeting.list_keys(polynomial, edit words[..keys])
    fill_filter(edit words[keys..], words[..keys], round, slice)
    words[..keys].reverse()
    count_first_batch(words[keys..], words[..keys], round, placed)
  })

  placed[first_by_low_half(placed[..in_first_batch])].powers
}

fn place(polynomial: Polynomial, round: Round, powers: Powers) -> Placed {
  claim result.powers == powers

  bottom = (round.reach - span(powers)) % round.stride
  low = powers[..round.low().flips].map(power => bottom + power)
  high = powers[low.size..].reversed().map(power => round.reach - bottom - power)
  var remainder: u64 = 0
  if round.slice_bits > 0 {
    for power in low { remainder ^= power_of_x(polynomial, power) }
  }

  Placed { powers, slice: slice_of(meeting.scramble(remainder), round.slice_bits), low, high }
}

// Halves are listed by their stems, and then from the highest last flip down.
fn listing_order(offsets: [Int]) -> List<Int> {
  List.filled_by(offsets.size, i => if i + 1 < offsets.size { offsets[i] } else { -offsets[i] })
}

fn first_by_low_half(placed: [Placed]) -> Size {
  placed.find_min_by(it => listing_order(it.low)) else panic("there are no sets to choose from")
}

simd fn fill_filter(edit filter: [u64], keys: [u64], round: Round, slice: Int) {
  filter.fill(0)
  var stem = Stem.first(round.low())
  loop {
    key = stem.key(keys)
    for last in keys[stem.end()..stem.shape.room] {
      (word, bits) = place_in_filter(key ^ last, filter.size)
      filter[word] |= if slice_of(key ^ last, round.slice_bits) == slice { bits } else { 0 }
    }

    if not stem.advance() { return }
  }
}

// Returns how many of the sets, which are in the order of their high halves, share the first one's
// batch. The keys count down from the round's reach.
simd fn count_first_batch(filter: [u64], keys: [u64], round: Round, placed: [Placed]) -> Size {
  var stem = Stem.first(round.high()), suspects = 0, first_batch = 0
  room = stem.shape.room
  for i, set in placed {
    while stem.offsets != set.high[..stem.offsets.size] {
      suspects += count_suspects(
        filter,
        stem.key(keys),
        keys[stem.end()..room],
        round.slice_bits,
        set.slice,
      )
      if not stem.advance() { panic("a set's high half isn't in its round") }
    }

    earlier = keys[set.high[stem.offsets.size] + 1..room]
    batch = (
      suspects + count_suspects(filter, stem.key(keys), earlier, round.slice_bits, set.slice)
    ) / round.max_suspects
    if i == 0 { first_batch = batch }
    if batch != first_batch { return i }
  }

  placed.size
}

inline fn count_suspects(
  filter: [u64],
  stem_key: u64,
  lasts: [u64],
  slice_bits: SliceBits,
  slice: Int,
) -> Size {
  var count = 0
  for last in lasts {
    (word, bits) = place_in_filter(stem_key ^ last, filter.size)
    count += Int((filter[word] & bits == bits) & (slice_of(stem_key ^ last, slice_bits) == slice))
  }

  count
}

// Steps through a shape's stems in the order that `half` lists them, with no table.
type Stem { shape: Shape, offsets: List<Int> }

fn Stem.first(shape: Shape) -> Stem {
  Stem { shape, offsets: List.filled_by(shape.flips - 1, i => i) }
}

inline fn Stem.end(self) -> Int { @offsets[@offsets.size - 1] + 1 }

inline fn Stem.key(self, keys: [u64]) -> u64 {
  var key: u64 = 0
  for offset in @offsets { key ^= keys[offset] }
  key
}

// Returns false after the last stem.
inline fn Stem.advance(edit self) -> Bool {
  for i in reverse 0..@offsets.size {
    next = @offsets[i] + (if i == 0 { @shape.spacing } else { 1 })
    if next < @shape.room_for(i + 1) and (i > 0 or next < @shape.anchors * @shape.spacing) {
      for j in i..@offsets.size { @offsets[j] = next + j - i }
      return true
    }
  }

  false
}
