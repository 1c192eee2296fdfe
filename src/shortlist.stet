// Chooses what a report shows: the first rows of each ranking, and those candidates' tables.
import ./ranking { Field, Place, rank_of }
import ./traffic { Messages }

// `rows` has the numbers of the candidates that are shown, with the best first. `more` are left
// out, and `tied` of those share `last_rank` with the last row. `running` has those of them whose
// own unknowns could give them a row, in the ranking's order.
pub data Shortlist {
  places: List<Place>,
  rows: List<Size>,
  more: Size,
  tied: Size,
  last_rank: Int,
  running: List<Size>,
}

// Takes each kind's place, whether its row has an unknown, and each candidate's kind. It keeps up
// to `top` rows.
pub fn Shortlist.of(
  take places: List<Place>,
  has_unknown: [Bool],
  kind_of: [Size],
  top: Size,
) -> Shortlist {
  require has_unknown.size == places.size, every kind in kind_of { kind < places.size }
  claim result.places == old places
  claim result.rows.size == min(top, kind_of.size)
    and result.rows.size + result.more == kind_of.size
  claim if result.rows.last() is some(last) {
    result.last_rank == rank_of(old places, kind_of, last)
  }

  claim if ranking.order(old places, kind_of) returns whole {
    result.rows == whole[..result.rows.size]
      and result.tied == whole[result.rows.size..].count(
        number => rank_of(old places, kind_of, number) == result.last_rank
      )
  }

  // No candidate is left out for one that ranks below it.
  claim every number in 0..kind_of.size {
    result.rows.has(number) or every row in result.rows {
      rank_of(old places, kind_of, row) <= rank_of(old places, kind_of, number)
    }
  }

  var rows = ranking.order(places, kind_of)
  rest = rows.split_off(min(top, rows.size))
  last_rank = if rows.last() is some(last) { places[kind_of[last]].rank } else { 0 }
  tied = rest.count(number => places[kind_of[number]].rank == last_rank)
  running =
    rest.filter(number => has_unknown[kind_of[number]] and places[kind_of[number]].best <= top)
  Shortlist { places, rows, more: rest.size, tied, last_rank, running }
}

// Ranks the candidates by the flips that they always catch.
pub fn Shortlist.by_flips(field: Field, traffic: [Messages], top: Size) -> Shortlist {
  kinds = field.kinds()
  has_unknown = kinds.map(own => traffic.any(messages => own.at(messages.length).has_unknown()))
  Shortlist.of(ranking.rank(traffic, kinds, field.kind_of), has_unknown, field.kind_of, top)
}

// Returns the candidates that have a row in either ranking, in the order that they were given.
pub fn in_either(first: [Size], second: [Size]) -> List<Size> {
  claim every number: Size {
    result.has(number) == (first.has(number) or second.has(number))
  }

  claim every i in 1..result.size { result[i - 1] < result[i] }

  var numbers = (first + second).sorted()
  numbers.dedup()
  numbers
}
