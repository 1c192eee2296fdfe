// Ranks candidates for the designer's traffic, by the protection that's certain.
part proofs/ranking

import ./polynomial { max_width }
import ./profile { Profile }
import ./traffic { Messages, Share }

// A check can't catch more flips than it has bits.
pub type Caught = Int where 0 <= it <= max_width

// How a candidate protects one share of the traffic. The two counts differ where some are unknown.
pub data Cover { share: Share, caught: Caught, at_best: Caught } where caught <= at_best

// Candidates that tie have the same rank. However the unknown counts turn out, the true rank is
// from `best` to `worst`.
pub data Place { rank: Int, best: Int, worst: Int }

// Adds a profile's levels to a list. They're `caught` and then `at_best`, for each of the traffic's
// lengths.
pub fn add_levels(edit levels: List<u8>, profile: Profile, traffic: [Messages]) {
  claim levels.size == old levels.size + 2 * traffic.size
    and levels[..old levels.size] == old levels
  claim every i, messages in traffic {
    levels[old levels.size + 2 * i] == profile.caught(messages.length)
      and levels[old levels.size + 2 * i + 1] == profile.caught_at_best(messages.length)
  }

  for messages in traffic {
    levels.push(u8(profile.caught(messages.length)))
    levels.push(u8(profile.caught_at_best(messages.length)))
  }
}

// The candidates so far. Those with the same levels are of one kind, and there are seldom more than
// a few dozen kinds, so it's the kinds that are ranked.
pub type Field { kinds: Map<List<u8>, Size>, pub readonly kind_of: List<Size> }
  claim every i, entry in @kinds.entry_list() { entry.value == i }
  claim every kind in @kind_of { kind < @kinds.size }

// The levels that a candidate's kind has.
pub spec fn Field.levels_of(self, candidate: Int) -> [u8] {
  require 0 <= candidate < @kind_of.size

  @kinds.entry_list()[@kind_of[candidate]].key
}

pub fn Field.new() -> Field { Field { kinds: Map(), kind_of: [] } }

pub fn Field.add(edit self, levels: [u8]) {
  claim @kind_of.size == old @kind_of.size + 1 and @levels_of(old @kind_of.size) == levels
  claim every earlier in 0..old @kind_of.size {
    @levels_of(earlier) == (old self).levels_of(earlier)
  }

  @kind_of.push(@kinds.get_or_insert(levels, @kinds.size))
}

// Returns each kind's covers of the traffic.
pub fn Field.covers(self, traffic: [Messages]) -> List<List<Cover>> {
  claim every candidate, kind in @kind_of {
    result[kind].size == traffic.size and every i, cover in result[kind] {
      cover.share == traffic[i].share
        and cover.caught == @levels_of(candidate)[2 * i]
        and cover.at_best == @levels_of(candidate)[2 * i + 1]
    }
  }

  @kinds.map((levels, _) => List.filled_by(traffic.size, i => Cover {
    share: traffic[i].share,
    caught: levels[2 * i],
    at_best: levels[2 * i + 1],
  }))
}

inline fn Cover.level(self, is_hoped: Bool) -> Caught {
  if is_hoped { @at_best } else { @caught }
}

// The share of the traffic that has no more protection than this.
spec fn exposed(own: [Cover], is_hoped: Bool, level: Int) -> Int {
  own.sum(cover => if cover.level(is_hoped) <= level { cover.share } else { 0 })
}

// The worst case decides: at the lowest level where they differ, `a` has less traffic exposed. Each
// side is taken at what's certain, or else at what's hoped for.
spec fn beats(a: [Cover], is_a_hoped: Bool, b: [Cover], is_b_hoped: Bool) -> Bool {
  opaque
  any level in 0..level_count {
    exposed(a, is_a_hoped, level) < exposed(b, is_b_hoped, level) and every lower in 0..level {
      exposed(a, is_a_hoped, lower) == exposed(b, is_b_hoped, lower)
    }
  }
}

// How many candidates beat this kind.
spec fn ahead(
  kinds: [List<Cover>],
  kind_of: [Size],
  are_hoped: Bool,
  own: [Cover],
  is_hoped: Bool,
) -> Int {
  kind_of.count(kind => kind < kinds.size and beats(kinds[kind], are_hoped, own, is_hoped))
}

spec fn is_place_of(kinds: [List<Cover>], kind_of: [Size], own: [Cover], place: Place) -> Bool {
  place.rank == 1 + ahead(kinds, kind_of, false, own, false)
    and place.best == 1 + ahead(kinds, kind_of, false, own, true)
    and place.worst
      == 1 + ahead(kinds, kind_of, true, own, false) - Int(beats(own, true, own, false))
}

// They cover the same traffic, and `a` is at least as good at every length.
spec fn is_as_good(a: [Cover], is_a_hoped: Bool, b: [Cover], is_b_hoped: Bool) -> Bool {
  a.size == b.size and every i in 0..a.size {
    a[i].share == b[i].share and a[i].level(is_a_hoped) >= b[i].level(is_b_hoped)
  }
}

// A candidate never ranks below one that protects no length of the traffic better.
pub proof fn no_better_is_not_ahead(kinds: [List<Cover>], kind_of: [Size], a: Size, b: Size) {
  require a < kinds.size, b < kinds.size, is_as_good(kinds[a], false, kinds[b], false)
  claim if rank(kinds, kind_of) returns places { places[a].rank <= places[b].rank }

  fewer_are_ahead(kinds, kind_of, kinds[a], kinds[b])
}

// However each candidate's unknowns turn out, its true rank is in the range that's given. truths[i]
// has what candidate i really catches.
pub proof fn true_rank_is_in_range(
  kinds: [List<Cover>],
  kind_of: [Size],
  truths: [List<Cover>],
  candidate: Size,
) {
  require candidate < kind_of.size, could_be(kinds, kind_of, truths)
  claim if rank(kinds, kind_of) returns places {
    places[kind_of[candidate]].best
      <= 1 + truths.count(other => beats(other, false, truths[candidate], false))
      <= places[kind_of[candidate]].worst
  }

  truth_is_between(kinds, kind_of, truths, candidate, kind_of.size)
}

spec fn could_be(kinds: [List<Cover>], kind_of: [Size], truths: [List<Cover>]) -> Bool {
  truths.size == kind_of.size and every i, kind in kind_of {
    kind < kinds.size
      and is_as_good(truths[i], false, kinds[kind], false)
      and is_as_good(kinds[kind], true, truths[i], false)
  }
}

// Takes each kind's covers of the same traffic, and each candidate's kind. Returns each kind's
// place.
pub fn rank(kinds: [List<Cover>], kind_of: [Size]) -> List<Place> {
  claim result.size == kinds.size
  claim every i, place in result { is_place_of(kinds, kind_of, kinds[i], place) }

  certain = Tally.of(kinds, kind_of, false)
  hoped = Tally.of(kinds, kind_of, true)
  var places = List<Place>()
  for i in 0..kinds.size {
    proof {
      counts_those_ahead(certain, kinds, kind_of, false, certain.exposures[i], kinds[i], false)
      counts_those_ahead(certain, kinds, kind_of, false, hoped.exposures[i], kinds[i], true)
      counts_those_ahead(hoped, kinds, kind_of, true, certain.exposures[i], kinds[i], false)
      less_exposed_beats(hoped.exposures[i], kinds[i], true, certain.exposures[i], kinds[i], false)
    }

    // A candidate can't be overtaken by its own hopes.
    own_hopes = Int(is_better(hoped.exposures[i], certain.exposures[i]))
    places.push(Place {
      rank: 1 + certain.count_below(certain.exposures[i]),
      best: 1 + certain.count_below(hoped.exposures[i]),
      worst: 1 + hoped.count_below(certain.exposures[i]) - own_hopes,
    })
  }

  places
}

spec fn rank_of(places: [Place], kind_of: [Size], candidate: Int) -> Int {
  kind = kind_of.get(candidate) else return 0
  places.get(kind)?.rank else 0
}

// Returns the candidates' numbers, with the best first. Those that tie stay in order.
pub fn order(places: [Place], kind_of: [Size]) -> List<Size> {
  claim result.size == kind_of.size and every number in 0..kind_of.size { result.has(number) }
  claim if every kind in kind_of { kind < places.size } {
    every i in 1..result.size {
      rank_of(places, kind_of, result[i - 1]) <= rank_of(places, kind_of, result[i])
    }
  }

  var numbers = List<Size>.filled_by(kind_of.size, i => i)
  numbers.sort_by_int(number => places[kind_of[number]].rank)
  numbers
}

const level_count = max_width + 1

// The share of the traffic that's exposed at each level of protection, from the weakest up.
type Exposure = [i128; level_count]

spec fn is_exposure_of(shares: Exposure, own: [Cover], is_hoped: Bool) -> Bool {
  every level in 0..level_count { shares[level] == exposed(own, is_hoped, level) }
}

fn exposure(own: [Cover], is_hoped: Bool) -> Exposure {
  claim is_exposure_of(result, own, is_hoped)

  var shares = [i128(0); level_count]
  for i, cover in own {
    invariant every level in 0..level_count { shares[level] == share_at(own[..i], is_hoped, level) }

    shares[cover.level(is_hoped)] += cover.share
  }

  for level in 1..level_count {
    invariant every lower in 0..level { shares[lower] == exposed(own, is_hoped, lower) }
    invariant every higher in level..level_count {
      shares[higher] == share_at(own, is_hoped, higher)
    }

    shares[level] += shares[level - 1]
  }

  shares
}

spec fn is_less(a: Exposure, b: Exposure) -> Bool {
  opaque
  any level in 0..level_count {
    a[level] < b[level] and every lower in 0..level { a[lower] == b[lower] }
  }
}

fn is_better(a: Exposure, b: Exposure) -> Bool {
  claim result == is_less(a, b)

  for level in 0..level_count {
    if a[level] != b[level] { return a[level] < b[level] }
  }

  false
}

// Each kind's exposure, the kinds with the best first, and how many candidates come before each of
// those, and then in all.
type Tally { exposures: List<Exposure>, sorted: List<Int>, before: List<Int> }

fn Tally.of(kinds: [List<Cover>], kind_of: [Size], is_hoped: Bool) -> Tally {
  claim result.is_of(kinds, kind_of, is_hoped)

  var counts = List.filled(kinds.size, 0)
  for i, kind in kind_of {
    invariant every other, count in counts { count == members(kind_of[..i], other) }

    counts[kind] += 1
  }

  exposures = kinds.map(own => exposure(own, is_hoped))
  proof better_is_an_order(exposures)
  sorted = exposures.sorted_indexes((a, b) => is_better(a, b))
  var before: List<Int> = [0]
  for i, kind in sorted {
    invariant before.size == i + 1
    invariant every j, count in before { count == members_of_all(kind_of, sorted[..j]) }

    before.push(before[i] + counts[kind])
  }

  Tally { exposures, sorted, before }
}

fn Tally.count_below(self, limit: Exposure) -> Int {
  claim any end in 0..@before.size { @splits_at(end, limit) and result == @before[end] }

  end = @sorted.partition_point(kind => is_better(@exposures[kind], limit))
  @before[end]
}
