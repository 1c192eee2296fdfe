// Meets in the middle with most of the flips left out.
//
// A remainder has more bits than it takes to tell a few thousand halves apart, and the spare ones
// can stand for flips. A change of basis gives each of some chosen powers a low bit of its own,
// which makes those powers *free*. Two halves then only have to agree on the other bits, and the
// low bits where they differ name the free flips that complete the set.
//
// A pass frees the powers that a set's two ends can be on. If the set has more flips than its ends
// and two halves, then each block of powers that could hold its next flip is freed in turn.
import ./collisions { Bucket }
import ./key_table { hash }
import ./pair_sums { Groups, row }
import ./pass { Pass, PairPlan, bits_to_match }
import ./polynomial { Polynomial }
import ./quick { Crowded, Patience, Powers, Shortest, each_index_of, spread }
import ./remainders { times_x }
import ./workspace { Workspace }

// Returns every set that has the least span, if that's within `reach`. There mustn't be one within
// `cleared`.
pub fn shortest_sets(
  polynomial: Polynomial,
  flips: Int,
  cleared: Size,
  reach: Size,
  edit workspace: Workspace,
) -> List<Powers> {
  require 4 <= flips <= polynomial.width
  claim if succeeds { quick.are_alike(result) }

  var done = cleared, listed = 0
  while done < reach {
    pass = Pass.after(polynomial.width, flips, done, reach)
    powers = pass.top() + 1
    own = pass.worker_words()

    // The remainders that the last pass listed are still there.
    shortest = quick.with_room(edit workspace, pass.is_long(), powers, own, (edit words, team) => {
      list_remainders(polynomial, edit words[..powers], min(listed, powers))
      search(pass, words[..powers], edit words[powers..], team)
    })

    if not shortest.sets.is_empty() { return shortest.all_sets() }
    (done, listed) = (shortest.limit, powers)
  }

  []
}

fn list_remainders(polynomial: Polynomial, edit remainders: [u64], listed: Size) {
  var remainder = if listed == 0 { u64(1) } else { times_x(polynomial, remainders[listed - 1]) }
  for edit slot in remainders[listed..] {
    slot = remainder
    remainder = times_x(polynomial, remainder)
  }
}

// If there are no sets, the result's limit is how far it got, which may be less than was planned.
fn search(pass: Pass, remainders: [u64], edit scratch: [u64], workers: Int) -> Shortest {
  quick.on_workers(edit scratch, workers, (worker, edit own) => {
    run(pass, remainders, edit own, worker, workers)
  })
}

// One worker's progress through a pass. All of them take the same steps, and take turns at the
// meetings.
//
// A power can't be freed if it's a sum of free ones. It's then *forced*, or taken to be flipped.
type Hunt {
  pass: Pass,
  worker: Int,
  workers: Int,
  max_slot_bits: Int,
  shortest: Shortest,
  patience: Patience,
  turn: Int = 0,
  freed: [Int; 64] = [0; 64],  // The power that each low bit stands for.
  forced: List<Int> = [],
}

// How many low bits are in use, and the sum of the forced powers' keys.
data Basis { used: Int, forced: u64 }

inline fn Basis.spans(self, key: u64) -> Bool { key >> @used == 0 }

fn run(pass: Pass, remainders: [u64], edit words: [u64], worker: Int, workers: Int) -> Shortest {
  size = pass.list_words()
  max_slot_bits = PairPlan.of(size, pass.width, pass.width).slot_bits
  shortest = Shortest.within(pass.flips, pass.reach)
  var hunt = Hunt { pass, worker, workers, max_slot_bits, shortest, patience: Patience.new() }
  (basis, count) = hunt.free_ends(remainders, edit words[..size])
  hunt.descend(pass.depth(), basis, words[..size], 0, count, edit words[size..])
  take hunt.shortest
}

// Makes the first list of keys, and returns its basis and size. The remainders of the window's
// powers are single low bits already.
simd fn Hunt.free_ends(edit self, remainders: [u64], edit keys: [u64]) -> (Basis, Size) {
  Pass { width, window, cleared, .. } = @pass
  var basis = Basis { used: window, forced: 0 }
  for power in 0..window { @freed[power] = power }
  for i, remainder in remainders[window..] { keys[i] = spread(remainder, window, width) }
  for number in 0..@pass.marks {
    mark = @pass.mark(number)
    key = keys[mark - window]
    if basis.spans(key) {
      @pass = @pass.cut_to(max(number, 1))
      @shortest = Shortest.within(@pass.flips, @pass.reach)
      if number == 0 { @force(edit basis, mark, key) }
      break
    }

    @free(edit basis, mark, key, edit keys)
  }

  for number in 0..@pass.marks - 1 {
    keys.copy_items(@pass.mark(number) + 1 - window, cleared + number * (window - 1), window - 1)
  }

  (basis, cleared + (@pass.marks - 1) * (window - 1))
}

// Changes the basis of `keys`, so that the power's key is just the next low bit. Keys that are all
// low bits stay as they are.
inline fn Hunt.free(edit self, edit basis: Basis, power: Int, key: u64, edit keys: [u64]) {
  own = u64(1) << basis.used
  other = own << (key >> basis.used).trailing_zeros()
  for number in 0..keys.size / row {
    edit target = keys[number * row..number * row + row]
    var lanes = [u64(0); row]
    for k in 0..row { lanes[k] = target[k] }
    for k in 0..row {
      probed = lanes[k] & (own | other)
      lanes[k] ^= if (probed == own) | (probed == other) { key ^ own } else { 0 }
    }

    for k in 0..row { target[k] = lanes[k] }
  }

  @freed[basis.used] = power
  basis.used += 1
}

fn Hunt.force(edit self, edit basis: Basis, power: Int, key: u64) {
  @forced.push(power)
  basis.forced ^= key
  @consider(basis, 0, [])
}

// Finds the sets whose other flips are among keys[first..end], and number at most `depth` and two
// halves. The lowest of them is in one of the blocks, and the rest are in it or above it.
simd fn Hunt.descend(
  edit self,
  depth: Int,
  basis: Basis,
  keys: [u64],
  first: Size,
  end: Size,
  edit rest: [u64],
) {
  if depth == 0 { return @meet(basis, keys[..end], first, edit rest) }

  padded = end.round_up(row)
  var next = first
  while next < end {
    spare = @pass.width - basis.used - bits_to_match(@pass.half(), end - next)
    stop = min(next + max(spare / depth, 1), end)
    rest[next..padded].copy_from(keys[next..padded])
    var inner = basis
    is_forced = basis.spans(keys[next])
    if is_forced {
      @force(edit inner, @pass.power_at(next), keys[next])
      next += 1
    } else {
      while next < stop and not inner.spans(rest[next]) {
        key = rest[next]
        @free(edit inner, @pass.power_at(next), key, edit rest[next.round_down(row)..padded])
        next += 1
      }
    }

    if next < end {
      @descend(depth - 1, inner, rest[..padded], next, end, edit rest[padded..])
    }

    if is_forced { _ = @forced.pop() }
  }
}

fn Hunt.is_my_turn(edit self) -> Bool {
  @turn = if @turn + 1 == @workers { 0 } else { @turn + 1 }
  @turn == @worker
}

inline fn Hunt.meet(edit self, basis: Basis, keys: [u64], first: Size, edit tables: [u64]) {
  if @pass.depth() > 0 and not @is_my_turn() { return }
  @meet_singles(basis, keys, first, edit tables)
  if @pass.half() == 2 and keys.size - first >= 3 { @meet_pairs(basis, keys, first, edit tables) }
}

// Finds the sets that have one or two flips among keys[first..].
simd fn Hunt.meet_singles(edit self, basis: Basis, keys: [u64], first: Size, edit tables: [u64]) {
  bits = min(bits_to_match(1, keys.size - first), @pass.width - basis.used)
  bucket = Bucket.below(@pass.width, bits, bits)
  count = keys.size - first + 1
  end = count + bucket.slots()

  // No power has the key 0, so that's the half with no flips.
  tables[..count - 1].copy_from(keys[first..])
  tables[count - 1] = 0
  collisions.clear(edit tables[count..end])
  free = @pass.flips - @forced.size - 2
  @patience.earn(count)
  collisions.each_pair(edit tables[..count], edit tables[count..end], bucket, (a, b) => {
    @patience.spend(1)
    if (a ^ b ^ basis.forced).count_ones() == free + Int(min(a, b) == 0) {
      @consider_singles(basis, keys, first, max(a, b), min(a, b))
    }
  })
}

fn Hunt.consider_singles(edit self, basis: Basis, keys: [u64], first: Size, a: u64, b: u64) {
  if not @is_promising(basis, a ^ b) { return }
  each_index_of(keys, first, a, i => {
    if b == 0 { @consider(basis, a, [i]) }
    each_index_of(keys, first, b, j => @consider(basis, a ^ b, [i, j]))
  })
}

// Finds the sets that have three or four flips among keys[first..].
//
// Those keys' top bits add up to 0, so they can be split into halves whose top bits are both 0. The
// other halves are left out, and the top bit is used to mark a half that has just one flip.
simd fn Hunt.meet_pairs(edit self, basis: Basis, keys: [u64], first: Size, edit tables: [u64]) {
  width = @pass.width
  count = keys.size - first
  PairPlan { group_bits, slot_bits } = PairPlan.of(count, width - basis.used, @max_slot_bits)
  bucket = Bucket.below(width - 1, group_bits - 1 + slot_bits, slot_bits)
  table_at = pair_sums.words(count, group_bits)
  halves_at = table_at + bucket.slots()
  pair_sums.build(edit tables[..table_at], keys[first..], width, group_bits)
  @meet_slices(
    basis,
    keys,
    first,
    tables[..table_at],
    group_bits,
    bucket,
    edit tables[table_at..halves_at],
    edit tables[halves_at..],
  )
}

inline fn Hunt.meet_slices(
  edit self,
  basis: Basis,
  keys: [u64],
  first: Size,
  grouped: [u64],
  group_bits: Int,
  bucket: Bucket,
  edit table: [u64],
  edit halves: [u64],
) {
  width = @pass.width
  groups = Groups.view(grouped, width, group_bits)
  collisions.clear(edit table)
  single = u64(1) << (width - 1)
  free = @pass.flips - @forced.size - 4
  for slice in 0..groups.count() / 2 {
    if @pass.depth() == 0 and not @is_my_turn() { continue }
    singles = groups.group(slice)
    for i, key in singles { halves[i] = key | single }
    pairs = groups.list(slice, edit halves[singles.size..]) else fail Crowded {}
    @patience.earn(singles.size + pairs)
    collisions.each_pair(edit halves[..singles.size + pairs], edit table, bucket, (a, b) => {
      @patience.spend(1)
      ones = (a ^ b ^ basis.forced).count_ones()
      if ones <= free + 2 and ones == (if (a ^ b) & single == 0 { free } else { free + 2 }) {
        @consider_pairs(basis, keys, first, groups, a, b)
      }
    })
  }
}

simd fn Hunt.consider_pairs(
  edit self,
  basis: Basis,
  keys: [u64],
  first: Size,
  groups: Groups,
  a: u64,
  b: u64,
) {
  single = u64(1) << (@pass.width - 1)
  sum = (a ^ b) & ~single
  if not @is_promising(basis, sum) { return }
  each_half_with(keys, first, groups, a, single, low => {
    each_half_with(keys, first, groups, b, single, high => @consider(basis, sum, low + high))
  })
}

// The tables only keep a half's key, so this works out the indexes of its flips.
inline fn each_half_with(
  keys: [u64],
  first: Size,
  groups: Groups,
  key: u64,
  single: u64,
  visit: fn([Int]),
) {
  if key & single != 0 {
    return each_index_of(keys, first, key ^ single, i => visit([i]))
  }

  // This rules out most partners more quickly than their groups can.
  var filter = [u64(0); 64]
  for i in reverse first..keys.size {
    partner = keys[i] ^ key
    if (filter[Int(hash(partner) >> 58)] >> Int((hash(partner) >> 52) & 63)) & 1 == 1
        and groups.may_have(partner) {
      each_index_of(keys, i + 1, partner, j => visit([i, j]))
    }

    filter[Int(hash(keys[i]) >> 58)] |= u64(1) << Int((hash(keys[i]) >> 52) & 63)
  }
}

// Whether halves with this sum make a set that's worth working out. Its bottom has to be in the
// window, and near enough to its highest mark.
inline fn Hunt.is_promising(self, basis: Basis, sum: u64) -> Bool {
  bits = sum ^ basis.forced
  bottom = bits.trailing_zeros()
  marks = (bits >> @pass.window) & ((u64(1) << @pass.marks) - 1)
  top = @pass.mark((marks | 1).bit_width() - 1)
  basis.spans(bits) and bottom < @pass.window and top - bottom <= @shortest.limit
}

// Keeps the set that free flips make of the forced powers and these, whose keys add up to `sum`.
fn Hunt.consider(edit self, basis: Basis, sum: u64, indexes: [Int]) {
  var bits = sum ^ basis.forced
  if bits.count_ones() + @forced.size + indexes.size != @pass.flips { return }

  var powers = List<Int>()
  powers.reserve(@pass.flips)
  powers.extend(@forced)
  for index in indexes { powers.push(@pass.power_at(index)) }
  while bits != 0 {
    powers.push(@freed[bits.trailing_zeros()])
    bits &= bits - 1
  }

  @shortest.keep(powers)
}
