// Ranks candidates by their all-traffic figures, the lowest first.
import ./ranking { Place }
import ./score { Score }

// The levels of a candidate's figure as it's printed, and of the least that it could truly be. It
// has an unknown if it reads `at most`, even where that's too little to make the levels differ.
pub data Standing { least: Int, printed: Int, has_unknown: Bool } where least <= printed

pub fn Standing.of(score: Score) -> Standing {
  Standing {
    least: score.least?.level() else 0,
    printed: score.total.figure.level(),
    has_unknown: not score.total.is_worked_out,
  }
}

spec fn is_place_of(standings: [Standing], own: Standing, place: Place) -> Bool {
  place.rank == 1 + standings.count(other => other.printed < own.printed)
    and place.best == 1 + standings.count(other => other.printed < own.least)
    and place.worst
      == 1 + standings.count(other => other.least < own.printed) - Int(own.least < own.printed)
}

// A candidate never ranks below one whose figure is no lower.
pub proof fn no_lower_is_not_ahead(standings: [Standing], a: Size, b: Size) {
  require a < standings.size, b < standings.size, standings[a].printed <= standings[b].printed
  claim if rank(standings) returns places { places[a].rank <= places[b].rank }
}

// However each candidate's unknowns turn out, its true rank is in the range that's given. truths[i]
// is the level of candidate i's true figure.
pub proof fn true_rank_is_in_range(standings: [Standing], truths: [Int], candidate: Size) {
  require candidate < standings.size, could_be(standings, truths)
  claim if rank(standings) returns places {
    places[candidate].best
      <= 1 + truths.count(other => other < truths[candidate])
      <= places[candidate].worst
  }
}

pub spec fn could_be(standings: [Standing], truths: [Int]) -> Bool {
  truths.size == standings.size
    and every i, own in standings { own.least <= truths[i] <= own.printed }
}

// Returns each candidate's place.
pub fn rank(standings: [Standing]) -> List<Place> {
  claim result.size == standings.size
  claim every i, own in standings { is_place_of(standings, own, result[i]) }

  printed = standings.map(standing => standing.printed).sorted()
  least = standings.map(standing => standing.least).sorted()
  standings.map(own => Place {
    rank: 1 + count_below(printed, own.printed),
    best: 1 + count_below(printed, own.least),
    // A candidate can't be overtaken by its own hopes.
    worst: 1 + count_below(least, own.printed) - Int(own.least < own.printed),
  })
}

fn count_below(levels: [Int], limit: Int) -> Int {
  claim if levels.is_sorted() { result == levels.count(level => level < limit) }

  levels.partition_point(level => level < limit)
}
