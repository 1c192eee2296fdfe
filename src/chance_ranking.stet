// Ranks candidates by their all-traffic figures, the lowest first.
import ./ranking { Place }
import ./score { Score }

// The levels of a candidate's figure as it's printed, and of the least that it could truly be.
pub data Standing { least: Int, printed: Int } where least <= printed

pub fn Standing.of(score: Score) -> Standing {
  Standing { least: score.least?.level() else 0, printed: score.total.figure.level() }
}

// Returns each candidate's place.
pub fn rank(standings: [Standing]) -> List<Place> {
  printed = standings.map(standing => standing.printed).sorted()
  least = standings.map(standing => standing.least).sorted()
  standings.map(own => Place {
    rank: 1 + count_below(printed, own.printed),
    best: 1 + count_below(printed, own.least),
    // A candidate can't be overtaken by its own hopes.
    worst: 1 + count_below(least, own.printed) - Int(own.least < own.printed),
  })
}

fn count_below(levels: [Int], limit: Int) -> Int { levels.partition_point(level => level < limit) }
