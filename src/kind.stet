// How a candidate protects the traffic. Candidates that protect it alike are of one kind.
//
// There may be thousands of lengths and thousands of kinds, so a kind only keeps the few lengths
// where its protection changes.
import ./polynomial { max_width }
import ./profile { Length, Profile }

// A check can't catch more flips than it has bits.
pub type Caught = Int where 0 <= it <= max_width

// How a candidate protects one length. The two counts differ where some are unknown.
pub data Cover { caught: Caught, at_best: Caught } where caught <= at_best

pub inline fn Cover.has_unknown(self) -> Bool { @caught < @at_best }

fn Cover.of(profile: Profile, length: Length) -> Cover {
  Cover { caught: profile.caught(length), at_best: profile.caught_at_best(length) }
}

const all_unknown = Cover { caught: 0, at_best: max_width }

// The cover holds from this length to the next step's.
pub data Step { first: Length, cover: Cover }

pub data Kind { steps: List<Step> }

// Takes the traffic's lengths, with the shortest first.
pub fn Kind.of(profile: Profile, lengths: [Length]) -> Kind {
  require lengths.is_sorted()
  claim every length in lengths { result.at(length) == Cover.of(profile, length) }

  var kind = Kind { steps: [] }
  for i, length in lengths {
    invariant every step in kind.steps { i > 0 and step.first <= lengths[i - 1] }
    invariant every j in 0..i { kind.at(lengths[j]) == Cover.of(profile, lengths[j]) }

    cover = Cover.of(profile, length)
    if cover != kind.at(length) { kind.steps.push(Step { first: length, cover }) }
  }

  kind
}

// The length has to be one of the traffic's.
pub fn Kind.at(self, length: Length) -> Cover {
  @steps.last_where(step => step.first <= length)?.cover else all_unknown
}
