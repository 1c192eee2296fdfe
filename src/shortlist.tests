// Each candidate is of its own kind.
fn cut(ranks: [Int], top: Size) -> Shortlist {
  places = ranks.map(rank => Place { rank, best: rank, worst: rank })
  Shortlist.of(
    places,
    List.filled(ranks.size, false),
    List<Size>.filled_by(ranks.size, i => i),
    top,
  )
}

test "a tie is cut in the order that the candidates were given" {
  expect cut([2, 5, 2, 1, 2], 2) is Shortlist { rows: [3, 0], more: 3, tied: 2, last_rank: 2, .. }
}

test "a tie that ends with the last row leaves none tied" {
  expect cut([2, 5, 2, 1, 2], 4) is Shortlist { rows: [3, 0, 2, 4], more: 1, tied: 0, .. }
}

test "a list with room for all leaves none out" {
  expect cut([2, 1, 2], each(3, 4, 1_000_000))
    is Shortlist { rows: [1, 0, 2], more: 0, tied: 0, .. }
}

test "a tie goes by the rank, whatever the kind and its range" {
  places = [Place { rank: 1, best: 1, worst: 1 }, Place { rank: 1, best: 1, worst: 4 }]
  expect Shortlist.of(places, [false, true], [1, 0, 1, 0], 1)
    is Shortlist { rows: [0], more: 3, tied: 3, .. }
}

test "one that's left out is in the running if it has an unknown, and could rank within the cut" {
  places = [(4, 2), (1, 1), (5, 3), (1, 1), (3, 1), (1, 1)].map(((rank, best)) => Place {
    rank,
    best,
    worst: 6,
  })

  has_unknown = [true, true, true, false, true, false]
  expect Shortlist.of(places, has_unknown, [0, 1, 2, 3, 4, 5], 2)
    is Shortlist { rows: [1, 3], running: [4, 0], .. }
}

test "a candidate in both rankings gets one table" {
  expect in_either([4, 0, 2], [2, 7, 1]) == [0, 1, 2, 4, 7]
  expect in_either([4, 0], []) == [0, 4]
}
