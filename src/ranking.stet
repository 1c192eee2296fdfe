// Ranks candidates for the designer's traffic, by the protection that's certain.
import ./polynomial { max_width }
import ./profile { Profile }
import ./traffic { Messages, Share }

// A check can't catch more flips than it has bits.
pub type Caught = Int where 0 <= it <= max_width

// How a candidate protects one share of the traffic. The two counts differ where some are unknown.
pub data Cover { share: Share, caught: Caught, at_best: Caught } where caught <= at_best

// `candidate` is a position in the list that was ranked. Candidates that tie have the same rank.
// However the unknown counts turn out, the true rank is from `best` to `worst`.
pub data Place { candidate: Size, rank: Int, best: Int, worst: Int }

pub fn covers(profile: Profile, traffic: [Messages]) -> List<Cover> {
  traffic.map(messages => Cover {
    share: messages.share,
    caught: profile.caught(messages.length),
    at_best: profile.caught_at_best(messages.length),
  })
}

// Takes each candidate's covers of the same traffic, and returns the best candidate first. Those
// that tie stay in order.
pub fn rank(candidates: [List<Cover>]) -> List<Place> {
  certain = candidates.map(own => exposure(own, cover => cover.caught))
  hoped = candidates.map(own => exposure(own, cover => cover.at_best))
  all_certain = certain.sorted()
  all_hoped = hoped.sorted()
  places = List.filled_by(candidates.size, i => Place {
    candidate: i,
    rank: 1 + count_below(all_certain, certain[i]),
    best: 1 + count_below(all_certain, hoped[i]),
    // A candidate can't be overtaken by its own hopes.
    worst: 1 + count_below(all_hoped, certain[i]) - Int(hoped[i] < certain[i]),
  })

  places.sorted_by(place => place.rank)
}

// The share of the traffic at each level of protection that it has, from the weakest up. Levels are
// negated, so that when these compare like words in a dictionary, the lesser one is the better.
type Exposure = List<(Int, i128)>

fn exposure(own: [Cover], level_of: fn(Cover) -> Caught) -> Exposure {
  var shares = [i128(0); max_width + 1]
  for cover in own { shares[level_of(cover)] += cover.share }

  var levels = List<(Int, i128)>()
  for level, share in shares {
    if share > 0 { levels.push((-level, share)) }
  }

  levels
}

fn count_below(sorted: [Exposure], limit: Exposure) -> Int {
  sorted.partition_point(other => other < limit)
}
