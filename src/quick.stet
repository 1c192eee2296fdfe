// What the quick searches have in common. Each returns all the sets that have the least span, or
// gives up and leaves the job to the plain meeting.
import parallel
import ./polynomial { Polynomial, max_width }
import ./protection { is_clear }
import ./workspace { Workspace }

// A set of flips, as rising powers of x that start at 0.
pub type Powers = List<Int>

// A quick search leaves its job to the plain meeting, which may be quicker or need less memory.
pub data Unsuited {}

// A slice has more halves than a worker has room for, as it may if the polynomial is regular.
pub data Crowded {}

// The plain meeting takes about this many times as long as a quick search that has few collisions.
const plain_cost = 32

// A regular polynomial's first few hundred powers collide heavily, however short the search is. So
// a worker starts with about a tenth of a second's worth.
const first_patience = 1 << 26

// How much more work a worker may put into collisions, counted in words read.
pub type Patience { left: Int }

pub fn Patience.new() -> Patience { Patience { left: first_patience } }

pub inline fn Patience.earn(edit self, halves: Size) { @left += plain_cost * halves }

pub inline fn Patience.spend(edit self, work: Size) {
  @left -= work
  if @left < 0 { fail Unsuited {} }
}

// The powers are in rising order.
pub fn span(powers: [Int]) -> Int { powers[powers.size - 1] - powers[0] }

// No set is shorter than these. If there are none, there's no set within `reach`.
pub spec fn are_shortest(polynomial: Polynomial, flips: Int, reach: Int, sets: [Powers]) -> Bool {
  first = sets.first() else return is_clear(polynomial, flips, reach)
  is_clear(polynomial, flips, (first.last() else 0) - 1)
}

// They all start at 0, and have the same span.
pub spec fn are_alike(sets: [Powers]) -> Bool {
  every powers in sets { powers.first() == 0 and powers.last() == sets[0].last() }
}

// Sets are kept outside the workspace, so there's a limit on them.
pub const max_sets = 128

// The shortest sets so far. Those with a longer span than `limit` aren't wanted.
pub type Shortest {
  pub readonly flips: Int where 1 <= it <= max_width,
  pub readonly limit: Size,
  pub readonly sets: List<Powers>,
}
  claim @sets.size <= max_sets
  claim every powers in @sets { is_set(powers, @flips, @limit) }

pub spec fn is_set(powers: [Int], flips: Int, its_span: Int) -> Bool {
  powers.size == flips and flips >= 1 and powers[0] == 0 and powers[flips - 1] == its_span
}

// The longest span that has no set so far.
pub spec fn Shortest.cleared(self) -> Int {
  if @sets.is_empty() { @limit } else { @limit - 1 }
}

// It has only gained sets, or shorter ones.
pub spec fn Shortest.follows(self, earlier: Shortest) -> Bool {
  @flips == earlier.flips
    and @limit <= earlier.limit
    and (not @sets.is_empty() or (earlier.sets.is_empty() and @limit == earlier.limit))
}

pub fn Shortest.within(flips: Int, reach: Size) -> Shortest {
  Shortest { flips, limit: reach, sets: [] }
}

// Keeps a multiple of the polynomial if it has the right number of flips, and is short enough. Its
// powers may be in any order and start anywhere.
pub fn Shortest.keep(edit self, take powers: List<Int>) {
  claim @follows(old self)
  claim if (old powers).size == @flips and (old powers).all_distinct(power => power) {
    any low in old powers {
      any high in old powers { @cleared() < high - low }
    }
  }

  powers.sort()
  if powers.size != @flips { return }
  for i in 1..powers.size {
    if powers[i - 1] == powers[i] { return }
  }

  bottom = powers[0]
  its_span = span(powers)
  if its_span > @limit { return }
  if its_span < @limit {
    @sets.clear()
    @limit = its_span
  }

  for edit power in powers { power -= bottom }
  if @sets.size < max_sets { @sets.push_unique(powers) }
}

// Takes in what another worker has found.
pub fn Shortest.merge(edit self, other: Shortest) {
  for powers in other.sets { @keep(powers) }
}

// Fails if there wasn't room for them all, since the one to show may have been left out.
pub fn Shortest.all_sets(take self) -> List<Powers> {
  claim if succeeds { result == old @sets and are_alike(result) }

  if @sets.size == max_sets { fail Unsuited {} }
  take @sets
}

// Lends `work` some shared words and then at least `own` for each worker, and tells it how many
// workers there are. If they're crowded, it starts again with more room, as far as the cap allows.
pub inline fn with_room(
  edit workspace: Workspace,
  is_long: Bool,
  shared: Size,
  own: Size,
  work: fn(edit [u64], Int) -> Shortest fails Crowded | Unsuited,
) -> Shortest {
  var room = own
  loop {
    team = workspace.team(is_long, shared, room)
    needed = shared + team * room
    if team < 1 or needed > workspace.capacity() { fail Unsuited {} }

    return workspace.lend(needed, (edit words) => work(edit words, team)) catch Crowded(_) {
      room *= 2
      continue
    }
  }
}

// Tables go by a key's top bits, and those of the low powers' remainders are all 0. This changes
// the basis so that they aren't, and leaves the window's bits alone.
pub inline fn spread(remainder: u64, window: Int, width: Int) -> u64 {
  low = remainder & ((u64(1) << window) - 1)
  var high = remainder ^ low
  for shift in [1, 3, 7, 13, 29] { high ^= high <<% shift }
  (high & (u64.max_value() >> (64 - width))) | low
}

// Gives each worker an equal part of `scratch`, and returns the shortest sets that they find.
pub inline fn on_workers(
  edit scratch: [u64],
  workers: Int,
  work: pure fn(Int, edit [u64]) -> Shortest fails Crowded | Unsuited,
) -> Shortest {
  if workers == 1 { return work(0, edit scratch) }
  bounds = List.filled_by(workers + 1, worker => worker * (scratch.size / workers))
  found = parallel.map_parts(edit scratch, bounds, work)
  var shortest = copy found[0]
  for other in found[1..] { shortest.merge(other) }
  shortest
}

pub inline fn each_index_of<E>(keys: [u64], first: Size, key: u64, visit: fn(Int) fails E) {
  var from = first
  while keys[from..].find(key) is some(offset) {
    visit(from + offset)
    from += offset + 1
  }
}
