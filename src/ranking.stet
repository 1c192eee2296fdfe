// Ranks candidates for the designer's traffic, by the protection that's certain.
part proofs/ranking

import ./kind { Caught, Kind }
import ./polynomial { max_width }
import ./traffic { Messages }

// Candidates that tie have the same rank. However the unknown counts turn out, the true rank is
// from `best` to `worst`.
pub data Place { rank: Int, best: Int, worst: Int }

// The candidates so far. Many are of one kind, so it's the kinds that are ranked.
pub type Field { numbers: Map<Kind, Size>, pub readonly kind_of: List<Size> }
  claim every i, entry in @numbers.entry_list() { entry.value == i }
  claim every kind in @kind_of { kind < @numbers.size }

pub spec fn Field.candidate(self, candidate: Int) -> Kind {
  require 0 <= candidate < @kind_of.size

  @numbers.entry_list()[@kind_of[candidate]].key
}

pub fn Field.new() -> Field { Field { numbers: Map(), kind_of: [] } }

pub fn Field.add(edit self, kind: Kind) {
  claim @kind_of.size == old @kind_of.size + 1 and @candidate(old @kind_of.size) == kind
  claim every earlier in 0..old @kind_of.size {
    @candidate(earlier) == (old self).candidate(earlier)
  }

  @kind_of.push(@numbers.get_or_insert(kind, @numbers.size))
}

pub fn Field.kinds(self) -> List<Kind> {
  claim every candidate, kind in @kind_of { result[kind] == @candidate(candidate) }

  @numbers.keys()
}

inline fn level_at(own: Kind, is_hoped: Bool, messages: Messages) -> Caught {
  cover = own.at(messages.length)
  if is_hoped { cover.at_best } else { cover.caught }
}

// The share of the traffic that has no more protection than this.
spec fn exposed(traffic: [Messages], own: Kind, is_hoped: Bool, level: Int) -> Int {
  traffic.sum(it => if level_at(own, is_hoped, it) <= level { it.share } else { 0 })
}

// The worst case decides: at the lowest level where they differ, `a` has less traffic exposed. Each
// side is taken at what's certain, or else at what's hoped for.
pub spec fn beats(
  traffic: [Messages],
  a: Kind,
  is_a_hoped: Bool,
  b: Kind,
  is_b_hoped: Bool,
) -> Bool {
  opaque
  any level in 0..level_count {
    exposed(traffic, a, is_a_hoped, level) < exposed(traffic, b, is_b_hoped, level)
      and every lower in 0..level {
        exposed(traffic, a, is_a_hoped, lower) == exposed(traffic, b, is_b_hoped, lower)
      }
  }
}

// How many candidates beat this kind.
spec fn ahead(
  traffic: [Messages],
  kinds: [Kind],
  kind_of: [Size],
  are_hoped: Bool,
  own: Kind,
  is_hoped: Bool,
) -> Int {
  kind_of.count(kind => kind < kinds.size and beats(traffic, kinds[kind], are_hoped, own, is_hoped))
}

spec fn is_place_of(
  traffic: [Messages],
  kinds: [Kind],
  kind_of: [Size],
  own: Kind,
  place: Place,
) -> Bool {
  place.rank == 1 + ahead(traffic, kinds, kind_of, false, own, false)
    and place.best == 1 + ahead(traffic, kinds, kind_of, false, own, true)
    and place.worst
      == 1
        + ahead(traffic, kinds, kind_of, true, own, false)
        - Int(beats(traffic, own, true, own, false))
}

// `a` is at least as good at every length of the traffic.
spec fn is_as_good(
  traffic: [Messages],
  a: Kind,
  is_a_hoped: Bool,
  b: Kind,
  is_b_hoped: Bool,
) -> Bool {
  every messages in traffic {
    level_at(a, is_a_hoped, messages) >= level_at(b, is_b_hoped, messages)
  }
}

// A candidate never ranks below one that protects no length of the traffic better.
pub proof fn no_better_is_not_ahead(
  traffic: [Messages],
  kinds: [Kind],
  kind_of: [Size],
  a: Size,
  b: Size,
) {
  require a < kinds.size, b < kinds.size, is_as_good(traffic, kinds[a], false, kinds[b], false)
  claim if rank(traffic, kinds, kind_of) returns places { places[a].rank <= places[b].rank }

  fewer_are_ahead(traffic, kinds, kind_of, kinds[a], kinds[b])
}

// However each candidate's unknowns turn out, its true rank is in the range that's given. truths[i]
// has what candidate i really catches.
pub proof fn true_rank_is_in_range(
  traffic: [Messages],
  kinds: [Kind],
  kind_of: [Size],
  truths: [Kind],
  candidate: Size,
) {
  require candidate < kind_of.size, could_be(traffic, kinds, kind_of, truths)
  claim if rank(traffic, kinds, kind_of) returns places {
    places[kind_of[candidate]].best
      <= 1 + truths.count(other => beats(traffic, other, false, truths[candidate], false))
      <= places[kind_of[candidate]].worst
  }

  truth_is_between(traffic, kinds, kind_of, truths, candidate, kind_of.size)
}

pub spec fn could_be(traffic: [Messages], kinds: [Kind], kind_of: [Size], truths: [Kind]) -> Bool {
  truths.size == kind_of.size and every i, kind in kind_of {
    kind < kinds.size
      and is_as_good(traffic, truths[i], false, kinds[kind], false)
      and is_as_good(traffic, kinds[kind], true, truths[i], false)
  }
}

// Takes the kinds, and each candidate's kind. Returns each kind's place.
pub fn rank(traffic: [Messages], kinds: [Kind], kind_of: [Size]) -> List<Place> {
  claim result.size == kinds.size
  claim every i, place in result { is_place_of(traffic, kinds, kind_of, kinds[i], place) }

  certain = Tally.of(traffic, kinds, kind_of, false)
  hoped = Tally.of(traffic, kinds, kind_of, true)
  var places = List<Place>()
  for i in 0..kinds.size {
    proof {
      counts_those_ahead(
        traffic,
        certain,
        kinds,
        kind_of,
        false,
        certain.exposures[i],
        kinds[i],
        false,
      )
      counts_those_ahead(
        traffic,
        certain,
        kinds,
        kind_of,
        false,
        hoped.exposures[i],
        kinds[i],
        true,
      )
      counts_those_ahead(
        traffic,
        hoped,
        kinds,
        kind_of,
        true,
        certain.exposures[i],
        kinds[i],
        false,
      )
      less_exposed_beats(
        traffic,
        hoped.exposures[i],
        kinds[i],
        true,
        certain.exposures[i],
        kinds[i],
        false,
      )
    }

    // A candidate can't be overtaken by its own hopes.
    own_hopes = Int(is_better(hoped.exposures[i], certain.exposures[i]))
    places.push(Place {
      rank: 1 + certain.count_below(certain.exposures[i]),
      best: 1 + certain.count_below(hoped.exposures[i]),
      worst: 1 + hoped.count_below(certain.exposures[i]) - own_hopes,
    })
  }

  places
}

pub spec fn rank_of(places: [Place], kind_of: [Size], candidate: Int) -> Int {
  kind = kind_of.get(candidate) else return 0
  places.get(kind)?.rank else 0
}

// Returns the candidates' numbers, with the best first. Those that tie stay in order.
pub fn order(places: [Place], kind_of: [Size]) -> List<Size> {
  claim result.size == kind_of.size and every number in 0..kind_of.size { result.has(number) }
  claim if every kind in kind_of { kind < places.size } {
    every i in 1..result.size {
      rank_of(places, kind_of, result[i - 1]) <= rank_of(places, kind_of, result[i])
    }
  }

  var numbers = List<Size>.filled_by(kind_of.size, i => i)
  numbers.sort_by_int(number => places[kind_of[number]].rank)
  numbers
}

const level_count = max_width + 1

// The share of the traffic that's exposed at each level of protection, from the weakest up. The
// list stops where it's all exposed, since every kind has one.
type Exposure { shares: List<i128> } where shares.size > 0

inline fn Exposure.at(self, level: Caught) -> i128 { @shares[min(level, @shares.size - 1)] }

spec fn is_exposure_of(traffic: [Messages], its: Exposure, own: Kind, is_hoped: Bool) -> Bool {
  every level in 0..level_count { its.at(level) == exposed(traffic, own, is_hoped, level) }
}

fn exposure(traffic: [Messages], own: Kind, is_hoped: Bool) -> Exposure {
  claim is_exposure_of(traffic, result, own, is_hoped)

  var shares = [i128(0); level_count]
  for i, messages in traffic {
    invariant every level in 0..level_count {
      shares[level] == share_at(traffic[..i], own, is_hoped, level)
    }

    shares[level_at(own, is_hoped, messages)] += messages.share
  }

  for level in 1..level_count {
    invariant every lower in 0..level { shares[lower] == exposed(traffic, own, is_hoped, lower) }
    invariant every higher in level..level_count {
      shares[higher] == share_at(traffic, own, is_hoped, higher)
    }

    shares[level] += shares[level - 1]
  }

  var top = max_width
  while top > 0 and shares[top - 1] == shares[top] { top -= 1 }
  Exposure { shares: copy shares[..top + 1] }
}

spec fn is_less(a: Exposure, b: Exposure) -> Bool {
  opaque
  any level in 0..level_count {
    a.at(level) < b.at(level) and every lower in 0..level { a.at(lower) == b.at(lower) }
  }
}

fn is_better(a: Exposure, b: Exposure) -> Bool {
  claim result == is_less(a, b)

  for level in 0..level_count {
    if a.at(level) != b.at(level) { return a.at(level) < b.at(level) }
  }

  false
}

// Each kind's exposure, the kinds with the best first, and how many candidates come before each of
// those, and then in all.
type Tally { exposures: List<Exposure>, sorted: List<Int>, before: List<Int> }

fn Tally.of(traffic: [Messages], kinds: [Kind], kind_of: [Size], is_hoped: Bool) -> Tally {
  claim result.is_of(traffic, kinds, kind_of, is_hoped)

  var counts = List.filled(kinds.size, 0)
  for i, kind in kind_of {
    invariant every other, count in counts { count == members(kind_of[..i], other) }

    counts[kind] += 1
  }

  exposures = kinds.map(own => exposure(traffic, own, is_hoped))
  proof better_is_an_order(exposures)
  sorted = exposures.sorted_indexes((a, b) => is_better(a, b))
  var before: List<Int> = [0]
  for i, kind in sorted {
    invariant before.size == i + 1
    invariant every j, count in before { count == members_of_all(kind_of, sorted[..j]) }

    before.push(before[i] + counts[kind])
  }

  Tally { exposures, sorted, before }
}

fn Tally.count_below(self, limit: Exposure) -> Int {
  claim any end in 0..@before.size { @splits_at(end, limit) and result == @before[end] }

  end = @sorted.partition_point(kind => is_better(@exposures[kind], limit))
  @before[end]
}
