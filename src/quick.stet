// What the quick searches have in common. Each returns all the sets that have the least span, or
// gives up and leaves the job to the plain meeting.

// A set of flips, as rising powers of x that start at 0.
pub type Powers = List<Int>

// The search needs more memory than it has, or the polynomial is too regular for its tables.
pub data Unsuited {}

pub fn span(powers: [Int]) -> Int { powers[powers.size - 1] }

// Adds a set unless it's there already, and keeps only those with the least span.
pub fn keep_shortest(edit sets: List<Powers>, take powers: Powers) {
  if sets.first() is some(known) {
    if span(known) < span(powers) { return }
    if span(known) > span(powers) { sets.clear() }
  }

  sets.push_unique(powers)
}
