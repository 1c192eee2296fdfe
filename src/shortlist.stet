// Chooses what a report shows: the first rows of each ranking, and those candidates' tables.
import ./ranking { Field, Place }
import ./traffic { Messages }

// `rows` has the numbers of the candidates that are shown, with the best first. `more` are left
// out, and `tied` of those share `last_rank` with the last row.
pub data Shortlist { places: List<Place>, rows: List<Size>, more: Size, tied: Size, last_rank: Int }

// Takes each kind's place and each candidate's kind, and keeps up to `top` rows.
pub fn Shortlist.of(take places: List<Place>, kind_of: [Size], top: Size) -> Shortlist {
  var rows = ranking.order(places, kind_of)
  rest = rows.split_off(min(top, rows.size))
  last_rank = if rows.last() is some(last) { places[kind_of[last]].rank } else { 0 }
  tied = rest.count(number => places[kind_of[number]].rank == last_rank)
  Shortlist { places, rows, more: rest.size, tied, last_rank }
}

// Ranks the candidates by the flips that they always catch.
pub fn Shortlist.by_flips(field: Field, traffic: [Messages], top: Size) -> Shortlist {
  Shortlist.of(ranking.rank(traffic, field.kinds(), field.kind_of), field.kind_of, top)
}

// Returns the candidates that have a row in either ranking, in the order that they were given.
pub fn in_either(first: [Size], second: [Size]) -> List<Size> {
  var numbers = (first + second).sorted()
  numbers.dedup()
  numbers
}
