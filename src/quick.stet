// What the quick searches have in common. Each returns all the sets that have the least span, or
// gives up and leaves the job to the plain meeting.
import parallel

// A set of flips, as rising powers of x that start at 0.
pub type Powers = List<Int>

// The search needs more memory than it has, or the polynomial is too regular for its tables.
pub data Unsuited {}

pub fn span(powers: [Int]) -> Int { powers[powers.size - 1] }

// Adds a set unless it's there already, and keeps only those with the least span.
pub fn keep_shortest(edit sets: List<Powers>, take powers: Powers) {
  if sets.first() is some(known) {
    if span(known) < span(powers) { return }
    if span(known) > span(powers) { sets.clear() }
  }

  sets.push_unique(powers)
}

// Keeps a multiple of the polynomial if it's a set of this many flips, within the reach. Its powers
// may be in any order and start anywhere.
pub fn keep_set(edit sets: List<Powers>, take powers: List<Int>, flips: Int, reach: Size) {
  powers.sort()
  powers.dedup()
  bottom = powers[0]
  for edit power in powers { power -= bottom }
  if powers.size == flips and span(powers) <= reach { keep_shortest(edit sets, powers) }
}

// Gives each worker an equal part of `scratch`, and returns the shortest sets that they find.
pub inline fn share(
  edit scratch: [u64],
  workers: Int,
  work: pure fn(Int, edit [u64]) -> List<Powers> fails Unsuited,
) -> List<Powers> {
  if workers == 1 { return work(0, edit scratch) }
  bounds = List.filled_by(workers + 1, worker => worker * (scratch.size / workers))
  var sets = List<Powers>()
  for powers in parallel.map_parts(edit scratch, bounds, work).flatten() {
    keep_shortest(edit sets, powers)
  }

  sets
}

pub inline fn each_index_of(keys: [u64], first: Size, key: u64, visit: fn(Int)) {
  var from = first
  while keys[from..].find(key) is some(offset) {
    visit(from + offset)
    from += offset + 1
  }
}
