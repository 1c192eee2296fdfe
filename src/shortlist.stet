// Chooses what a report shows: the first rows of each ranking, and those candidates' tables.
import ./chance_ranking { Standing }
import ./kind { Kind }
import ./ranking { Field, Place, rank_of }
import ./traffic { Messages }

// `places` has each kind's place, and `kind_of` each candidate's kind.
//
// `rows` has the numbers of the candidates that are shown, with the best first. `more` are left
// out, and `tied` of those share `last_rank` with the last row. `running` has those of them whose
// own unknowns could give them a row, in the ranking's order.
pub data Shortlist {
  places: List<Place>,
  kind_of: List<Size>,
  rows: List<Size>,
  more: Size,
  tied: Size,
  last_rank: Int,
  running: List<Size>,
}

pub inline fn Shortlist.place_of(self, number: Size) -> Place { @places[@kind_of[number]] }

spec fn Shortlist.mentions(self, number: Size) -> Bool { @rows.has(number) or @running.has(number) }

// Takes each kind's place, whether its row has an unknown, and each candidate's kind. It keeps up
// to `top` rows.
pub fn Shortlist.of(
  take places: List<Place>,
  has_unknown: [Bool],
  kind_of: [Size],
  top: Size,
) -> Shortlist {
  require has_unknown.size == places.size, every kind in kind_of { kind < places.size }
  claim result.places == old places and result.kind_of == kind_of
  claim result.rows.size == min(top, kind_of.size)
    and result.rows.size + result.more == kind_of.size
  claim if result.rows.last() is some(last) {
    result.last_rank == rank_of(old places, kind_of, last)
  }

  claim if ranking.order(old places, kind_of) returns whole {
    result.rows == whole[..result.rows.size]
      and result.tied == whole[result.rows.size..].count(
        number => rank_of(old places, kind_of, number) == result.last_rank
      )
  }

  // No candidate is left out for one that ranks below it.
  claim every number in 0..kind_of.size {
    result.rows.has(number) or every row in result.rows {
      rank_of(old places, kind_of, row) <= rank_of(old places, kind_of, number)
    }
  }

  claim if ranking.order(old places, kind_of) returns whole {
    result.running == whole[result.rows.size..].filter(
      number => has_unknown[kind_of[number]] and (old places)[kind_of[number]].best <= top
    )
  }

  // None that's in the running goes unmentioned.
  claim every number, kind in kind_of {
    if has_unknown[kind] and (old places)[kind].best <= top { result.mentions(number) }
  }

  var rows = ranking.order(places, kind_of)
  rest = rows.split_off(min(top, rows.size))
  last_rank = if rows.last() is some(last) { places[kind_of[last]].rank } else { 0 }
  tied = rest.count(number => places[kind_of[number]].rank == last_rank)
  running =
    rest.filter(number => has_unknown[kind_of[number]] and places[kind_of[number]].best <= top)
  Shortlist { places, kind_of, rows, more: rest.size, tied, last_rank, running }
}

// Ranks the candidates by the flips that they always catch.
pub fn Shortlist.by_flips(field: Field, traffic: [Messages], top: Size) -> Shortlist {
  kinds = field.kinds()
  has_unknown = kinds.map(own => traffic.any(messages => own.at(messages.length).has_unknown()))
  Shortlist.of(ranking.rank(traffic, kinds, field.kind_of), has_unknown, field.kind_of, top)
}

// Ranks the candidates by their chances.
pub fn Shortlist.by_chance(standings: [Standing], top: Size) -> Shortlist {
  has_unknown = standings.map(own => own.has_unknown)
  numbers = List<Size>.filled_by(standings.size, i => i)
  Shortlist.of(chance_ranking.rank(standings), has_unknown, numbers, top)
}

// However the unknowns turn out, a candidate that has one and truly ranks within the cut is never
// hidden. truths[i] has what candidate i really catches.
pub proof fn none_is_hidden_by_flips(
  field: Field,
  traffic: [Messages],
  top: Size,
  truths: [Kind],
  candidate: Size,
) {
  require candidate < field.kind_of.size,
    ranking.could_be(traffic, field.kinds(), field.kind_of, truths)
  require any messages in traffic {
    field.candidate(candidate).at(messages.length).caught
      != field.candidate(candidate).at(messages.length).at_best
  }

  require truths.count(other => ranking.beats(traffic, other, false, truths[candidate], false))
    < top
  claim if Shortlist.by_flips(field, traffic, top) returns shown { shown.mentions(candidate) }

  ranking.true_rank_is_in_range(traffic, field.kinds(), field.kind_of, truths, candidate)
}

// The same, where truths[i] is the level of candidate i's true figure.
pub proof fn none_is_hidden_by_chance(
  standings: [Standing],
  top: Size,
  truths: [Int],
  candidate: Size,
) {
  require candidate < standings.size, chance_ranking.could_be(standings, truths)
  require standings[candidate].has_unknown
  require truths.count(other => other < truths[candidate]) < top
  claim if Shortlist.by_chance(standings, top) returns shown { shown.mentions(candidate) }

  chance_ranking.true_rank_is_in_range(standings, truths, candidate)
}

// Returns the candidates that have a row in either ranking, in the order that they were given.
pub fn in_either(first: [Size], second: [Size]) -> List<Size> {
  claim every number: Size {
    result.has(number) == (first.has(number) or second.has(number))
  }

  claim every i in 1..result.size { result[i - 1] < result[i] }

  var numbers = (first + second).sorted()
  numbers.dedup()
  numbers
}
