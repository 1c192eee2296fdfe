// What's known about a polynomial, and the protection that follows from it. Every figure in a
// report comes from here.
import ./example { Example, are_in_frame, flipped }
import ./protection { catches }
import ./remainders { remainder_of }

// This leaves room to add a check's width, or to double a length, in an Int.
pub const max_length = 1 << 60

// The length of a message in bits, without its check.
pub type Length = Int where 1 <= it <= max_length

// What's known about one flip count. No set of that many flips goes unnoticed in a message of up
// to `cleared` bits. Longer messages weren't examined, unless there's an example.
pub data Finding { cleared: Int, example: Example? = none }
  where cleared >= 0, example is not some(found) or found.length == cleared + 1

pub fn Finding.of(take example: Example) -> Finding {
  Finding { cleared: example.length - 1, example }
}

// findings[i] is about i + 1 flips. They stop short of `itself`, the polynomial's own terms, which
// go unnoticed at every length.
pub data Profile { findings: List<Finding>, itself: Example }
  where itself.length == 1,
    itself.flips() == findings.size + 1,
    every i, finding in findings {
      finding.example is not some(found)
        or (found.flips() == i + 1 and found.polynomial == itself.polynomial)
    }

// Message lengths that have the same protection. Up to `caught` flips are always caught, and the
// example isn't. Any flip counts between the two are unknown.
pub data Stretch { first: Length, last: Length, caught: Int, example: Example }

// Returns how many flips are certain to be caught in a message of this length.
pub fn Profile.caught(self, length: Length) -> Int {
  claim 0 <= result <= @findings.size

  // Each count up to the result was examined at this length, and the next one wasn't cleared.
  claim every i in 0..result { @findings[i].cleared >= length }
  claim result == @findings.size or @findings[result].cleared < length

  @findings.find_where(finding => finding.cleared < length) else @findings.size
}

// Returns the fewest flips that are known to go unnoticed in a message of this length.
pub fn Profile.example(self, length: Length) -> Example {
  claim result.length <= length and result.polynomial == @itself.polynomial
  claim @caught(length) < result.flips() <= @itself.flips()

  // No example with fewer flips fits.
  claim every i in 0..result.flips() - 1 {
    @findings[i].example is none or @findings[i].cleared >= length
  }

  for finding in @findings {
    if finding.example is some(found) and found.length <= length { return found }
  }

  @itself
}

// Returns what `caught` would be if every unknown flip count turned out to be caught.
pub fn Profile.caught_at_best(self, length: Length) -> Int { @example(length).flips() - 1 }

// Divides the lengths from 1 to `longest` wherever the protection or its example changes.
pub fn Profile.stretches(self, longest: Length) -> List<Stretch> {
  claim result.size > 0 and result[0].first == 1 and result[result.size - 1].last == longest
  claim every stretch in result { @supports(stretch) }
  claim every i in 1..result.size { follows(result[i - 1], result[i]) }

  var stretches: List<Stretch> = [@stretch_from(1, longest)], covered = stretches[0].last
  while covered < longest {
    next = @stretch_from(covered + 1, longest)
    covered = next.last
    stretches.push(next)
  }

  stretches
}

fn Profile.stretch_from(self, first: Length, longest: Length) -> Stretch {
  require first <= longest
  claim result.first == first and result.last <= longest and @supports(result)

  caught = @caught(first)
  example = @example(first)
  var last = longest
  for i, finding in @findings[..example.flips() - 1] {
    invariant every j in 0..min(i, caught) { @findings[j].cleared >= last }

    if i < caught or finding.example is not none { last = min(last, finding.cleared) }
  }

  Stretch { first, last, caught, example }
}

// Each count is really caught as far as its finding says.
pub spec fn Profile.is_true(self) -> Bool {
  every i, finding in @findings { catches(@itself.polynomial, i + 1, finding.cleared) }
}

// What a row calls always caught is noticed by the receiver, in any frame of the row's lengths.
pub proof fn rows_keep_their_promise(
  profile: Profile,
  stretch: Stretch,
  frame: [Bool],
  positions: [Int],
) {
  require profile.is_true(), profile.supports(stretch)
  require frame.size <= stretch.last + profile.itself.polynomial.width
  require are_in_frame(positions, frame.size), positions.size <= stretch.caught
  claim remainder_of(profile.itself.polynomial, flipped(frame, positions))
    != remainder_of(profile.itself.polynomial, frame)

  cleared = profile.findings[positions.size - 1].cleared
  protection.is_noticed(profile.itself.polynomial, cleared, frame, positions)
}

pub proof fn protection_never_rises(profile: Profile, shorter: Length, longer: Length) {
  require shorter <= longer
  claim profile.caught(longer) <= profile.caught(shorter)
}

// The stretch promises just what was examined, from one end to the other, and its example fits
// its shortest message and doesn't contradict it.
pub spec fn Profile.supports(self, stretch: Stretch) -> Bool {
  stretch.first <= stretch.last
    and 0 <= stretch.caught <= @findings.size
    and (every i in 0..stretch.caught { @findings[i].cleared >= stretch.last })
    and (stretch.caught == @findings.size or @findings[stretch.caught].cleared < stretch.first)
    and stretch.example.polynomial == @itself.polynomial
    and stretch.example.length <= stretch.first
    and stretch.example.flips() > stretch.caught
}

pub spec fn follows(earlier: Stretch, later: Stretch) -> Bool {
  later.first == earlier.last + 1 and later.caught <= earlier.caught
}
