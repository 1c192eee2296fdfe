// Ranks candidates for the designer's traffic, by the protection that's certain.
import ./polynomial { max_width }
import ./profile { Profile }
import ./traffic { Messages, Share }

// A check can't catch more flips than it has bits.
pub type Caught = Int where 0 <= it <= max_width

// How a candidate protects one share of the traffic. The two counts differ where some are unknown.
pub data Cover { share: Share, caught: Caught, at_best: Caught } where caught <= at_best

// Candidates that tie have the same rank. However the unknown counts turn out, the true rank is
// from `best` to `worst`.
pub data Place { rank: Int, best: Int, worst: Int }

// Adds a profile's levels to a list. They're `caught` and then `at_best`, for each of the traffic's
// lengths.
pub fn add_levels(edit levels: List<u8>, profile: Profile, traffic: [Messages]) {
  for messages in traffic {
    levels.push(u8(profile.caught(messages.length)))
    levels.push(u8(profile.caught_at_best(messages.length)))
  }
}

// The candidates so far. Those with the same levels are of one kind, and there are seldom more than
// a few dozen kinds, so it's the kinds that are ranked.
pub type Field { kinds: Map<List<u8>, Size>, pub readonly kind_of: List<Size> }

pub fn Field.new() -> Field { Field { kinds: Map(), kind_of: [] } }

pub fn Field.add(edit self, levels: [u8]) {
  @kind_of.push(@kinds.get_or_insert(levels, @kinds.size))
}

// Returns each kind's covers of the traffic.
pub fn Field.covers(self, traffic: [Messages]) -> List<List<Cover>> {
  @kinds.map((levels, _) => List.filled_by(traffic.size, i => Cover {
    share: traffic[i].share,
    caught: levels[2 * i],
    at_best: levels[2 * i + 1],
  }))
}

// Takes each kind's covers of the same traffic, and each candidate's kind. Returns each kind's
// place.
pub fn rank(kinds: [List<Cover>], kind_of: [Size]) -> List<Place> {
  var counts = List.filled(kinds.size, 0)
  for kind in kind_of { counts[kind] += 1 }

  certain = kinds.map(own => exposure(own, cover => cover.caught))
  hoped = kinds.map(own => exposure(own, cover => cover.at_best))
  all_certain = Tally.of(certain, counts)
  all_hoped = Tally.of(hoped, counts)
  List.filled_by(kinds.size, i => Place {
    rank: 1 + all_certain.count_below(certain[i]),
    best: 1 + all_certain.count_below(hoped[i]),
    // A candidate can't be overtaken by its own hopes.
    worst: 1 + all_hoped.count_below(certain[i]) - Int(hoped[i] < certain[i]),
  })
}

// Returns the candidates' numbers, with the best first. Those that tie stay in order.
pub fn order(places: [Place], kind_of: [Size]) -> List<Size> {
  var numbers = List<Size>.filled_by(kind_of.size, i => i)
  numbers.sort_by_int(number => places[kind_of[number]].rank)
  numbers
}

// The share of the traffic at each level of protection that it has, from the weakest up. Levels are
// negated, so that when these compare like words in a dictionary, the lesser one is the better.
type Exposure = List<(Int, i128)>

fn exposure(own: [Cover], level_of: fn(Cover) -> Caught) -> Exposure {
  var shares = [i128(0); max_width + 1]
  for cover in own { shares[level_of(cover)] += cover.share }

  var levels = List<(Int, i128)>()
  for level, share in shares {
    if share > 0 { levels.push((-level, share)) }
  }

  levels
}

// Exposures in order, and how many candidates come before each, and then in all.
type Tally { sorted: List<Exposure>, before: List<Int> }

fn Tally.of(exposures: [Exposure], counts: [Int]) -> Tally {
  kinds = exposures.sorted_indexes((a, b) => a < b)
  var before: List<Int> = [0]
  for i, kind in kinds { before.push(before[i] + counts[kind]) }
  Tally { sorted: kinds.map(kind => exposures[kind]), before }
}

fn Tally.count_below(self, limit: Exposure) -> Int {
  @before[@sorted.partition_point(other => other < limit)]
}
