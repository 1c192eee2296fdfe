fn settled(rank: Int) -> Place { Place { rank, best: rank, worst: rank } }

fn between(least: Int, printed: Int) -> Standing {
  Standing { least, printed, has_unknown: least < printed }
}

test "the lowest figure is first, and ties share a rank" {
  expect rank([7, 5, 5, 9].map(level => between(level, level)))
    == [settled(3), settled(1), settled(1), settled(4)]
}

test "an unknown only unsettles the ranks that it could change" {
  expect rank([between(2, 2), between(2, 5), between(4, 4), between(5, 9)]) == [
    settled(1),
    Place { rank: 3, best: 1, worst: 3 },
    Place { rank: 2, best: 2, worst: 3 },
    Place { rank: 4, best: 3, worst: 4 },
  ]
}

type Few = Int where 0 <= it <= 2

test "a range is just the ranks that the unknowns could give" (entries: [(Few, Few); 4]) {
  standings = entries.map(((least, more)) => between(least, least + more))
  var outcomes = List<List<Int>>.filled(1, [])
  for standing in standings {
    levels = List.filled_by(standing.printed - standing.least + 1, i => standing.least + i)
    outcomes = outcomes.flat_map(earlier => levels.map(level => earlier + [level]))
  }

  for i, place in rank(standings) {
    ranks = outcomes.map(levels => 1 + levels.count(level => level < levels[i]))
    expect ranks.min() == place.best and ranks.max() == place.worst and ranks.last() == place.rank
  }
}
