// What the quick searches have in common. Each returns all the sets that have the least span, or
// gives up and leaves the job to the plain meeting.
import parallel
import ./polynomial { Polynomial, max_width }
import ./protection { is_clear }

// A set of flips, as rising powers of x that start at 0.
pub type Powers = List<Int>

// The search needs more memory than it has, or the polynomial is too regular for its tables.
pub data Unsuited {}

pub fn span(powers: [Int]) -> Int { powers[powers.size - 1] }

// No set is shorter than these. If there are none, there's no set within `reach`.
pub spec fn are_shortest(polynomial: Polynomial, flips: Int, reach: Int, sets: [Powers]) -> Bool {
  first = sets.first() else return is_clear(polynomial, flips, reach)
  is_clear(polynomial, flips, (first.last() else 0) - 1)
}

// They all start at 0, and have the same span.
pub spec fn are_alike(sets: [Powers]) -> Bool {
  every powers in sets { powers.first() == 0 and powers.last() == sets[0].last() }
}

// Sets are kept outside the workspace, so there's a limit on them.
pub const max_sets = 128

// The shortest sets so far. Those with a longer span than `limit` aren't wanted.
pub type Shortest {
  pub readonly flips: Int where 1 <= it <= max_width,
  pub readonly limit: Size,
  pub readonly sets: List<Powers>,
}
  claim @sets.size <= max_sets
  claim every powers in @sets { is_set(powers, @flips, @limit) }

pub spec fn is_set(powers: [Int], flips: Int, its_span: Int) -> Bool {
  powers.size == flips and flips >= 1 and powers[0] == 0 and powers[flips - 1] == its_span
}

// The longest span that has no set so far.
pub spec fn Shortest.cleared(self) -> Int {
  if @sets.is_empty() { @limit } else { @limit - 1 }
}

// It has only gained sets, or shorter ones.
pub spec fn Shortest.follows(self, earlier: Shortest) -> Bool {
  @flips == earlier.flips
    and @limit <= earlier.limit
    and (not @sets.is_empty() or (earlier.sets.is_empty() and @limit == earlier.limit))
}

pub fn Shortest.within(flips: Int, reach: Size) -> Shortest {
  Shortest { flips, limit: reach, sets: [] }
}

// Keeps a multiple of the polynomial if it has the right number of flips, and is short enough. Its
// powers may be in any order and start anywhere.
pub fn Shortest.keep(edit self, take powers: List<Int>) {
  claim @follows(old self)
  claim if (old powers).size == @flips and (old powers).all_distinct(power => power) {
    any low in old powers {
      any high in old powers { @cleared() < high - low }
    }
  }

  powers.sort()
  if powers.size != @flips { return }
  for i in 1..powers.size {
    if powers[i - 1] == powers[i] { return }
  }

  bottom = powers[0]
  its_span = powers[powers.size - 1] - bottom
  if its_span > @limit { return }
  if its_span < @limit {
    @sets.clear()
    @limit = its_span
  }

  for edit power in powers { power -= bottom }
  if @sets.size < max_sets { @sets.push_unique(powers) }
}

// Takes in what another worker has found.
pub fn Shortest.merge(edit self, other: Shortest) {
  for powers in other.sets { @keep(powers) }
}

// Fails if there wasn't room for them all, since the one to show may have been left out.
pub fn Shortest.all_sets(take self) -> List<Powers> {
  claim if succeeds { result == old @sets and are_alike(result) }

  if @sets.size == max_sets { fail Unsuited {} }
  take @sets
}

// Gives each worker an equal part of `scratch`, and returns the shortest sets that they find.
pub inline fn share(
  edit scratch: [u64],
  workers: Int,
  work: pure fn(Int, edit [u64]) -> Shortest fails Unsuited,
) -> Shortest {
  if workers == 1 { return work(0, edit scratch) }
  bounds = List.filled_by(workers + 1, worker => worker * (scratch.size / workers))
  found = parallel.map_parts(edit scratch, bounds, work)
  var shortest = copy found[0]
  for other in found[1..] { shortest.merge(other) }
  shortest
}

pub inline fn each_index_of(keys: [u64], first: Size, key: u64, visit: fn(Int)) {
  var from = first
  while keys[from..].find(key) is some(offset) {
    visit(from + offset)
    from += offset + 1
  }
}
