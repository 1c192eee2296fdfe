import ./kind { Cover, Step }
import ./traffic { Share }

// How a candidate protects one share of the traffic.
data Portion { share: Share, caught: Caught, at_best: Caught }

// `candidate` is a position in the list that was ranked.
data Ranked { candidate: Size, rank: Int, best: Int, worst: Int }

// Ranks the candidates by kind, as the command does, and returns the best first.
fn ranked(candidates: [List<Portion>]) -> List<Ranked> {
  var field = Field.new()
  for own in candidates {
    field.add(Kind {
      steps: List.filled_by(own.size, i => Step {
        first: i + 1,
        cover: Cover { caught: own[i].caught, at_best: own[i].at_best },
      }),
    })
  }

  first = candidates.first() else return []
  traffic = List.filled_by(first.size, i => Messages { length: i + 1, share: first[i].share })
  places = rank(traffic, field.kinds(), field.kind_of)
  order(places, field.kind_of).map(candidate => {
    place = places[field.kind_of[candidate]]
    Ranked { candidate, rank: place.rank, best: place.best, worst: place.worst }
  })
}

// The share of the traffic at each level of protection that it has, from the weakest up. Levels are
// negated, so that when these compare like words in a dictionary, the lesser one is the better.
fn plain_exposure(own: [Portion], level_of: fn(Portion) -> Caught) -> List<(Int, i128)> {
  var shares = [i128(0); max_width + 1], found = List<(Int, i128)>()
  for cover in own { shares[level_of(cover)] += cover.share }
  for level, share in shares {
    if share > 0 { found.push((-level, share)) }
  }

  found
}

// The plain version, which compares every two candidates.
fn plain_ranked(candidates: [List<Portion>]) -> List<Ranked> {
  certain = candidates.map(own => plain_exposure(own, cover => cover.caught))
  hoped = candidates.map(own => plain_exposure(own, cover => cover.at_best))
  places = List.filled_by(candidates.size, i => Ranked {
    candidate: i,
    rank: 1 + certain.count(other => other < certain[i]),
    best: 1 + certain.count(other => other < hoped[i]),
    worst: 1 + hoped.count(other => other < certain[i]) - Int(hoped[i] < certain[i]),
  })

  places.sorted_by(place => place.rank)
}

// Takes the flips that each candidate catches at each length, with nothing unknown.
fn ranks_of(shares: [Int], candidates: [List<Int>]) -> List<Int> {
  places = ranked(candidates.map(levels => List.filled_by(shares.size, i => {
    Portion { share: shares[i], caught: levels[i], at_best: levels[i] }
  })))

  places.sorted_by(place => place.candidate).map(place => place.rank)
}

test "the worst case decides, however rare it is" {
  expect ranks_of([1000, 1], [[9, 1], [3, 3]]) == [2, 1]
}

test "then the share at that level decides, and then the next level" {
  expect ranks_of([9, 1], [[3, 5], [5, 3]]) == [2, 1]
  expect ranks_of([1, 9], [[3, 5], [5, 3]]) == [1, 2]
  expect ranks_of([1, 1], [[5, 3], [7, 3]]) == [2, 1]
}

test "candidates that tie share a rank" {
  expect ranks_of([1], [[3], [5], [5], [1]]) == [3, 1, 1, 4]
}

test "the largest shares don't overflow" {
  expect ranks_of([Int.max_value(), Int.max_value()], [[3, 3], [64, 3]]) == [2, 1]
}

type Few = Int where 0 <= it <= 2

// At one length: the flips that are certain, how many more are truly caught, and how many more
// than that could have been hoped for.
data Truth { caught: Few, hidden: Few, false_hope: Few }

fn covers_of(shares: [Share], truths: [Truth]) -> List<Portion> {
  List.filled_by(shares.size, i => {
    Truth { caught, hidden, false_hope } = truths[i]
    Portion { share: shares[i], caught, at_best: caught + hidden + false_hope }
  })
}

test "a candidate never ranks below one that's no better at any length" (
  shares: [Share; 3],
  candidates: List<[Truth; 3]>,
) {
  places = ranked(candidates.map(truths => covers_of(shares, truths)))
  expect places.map(place => place.candidate).sorted() == List.filled_by(candidates.size, i => i)
  expect places.map(place => place.rank).is_sorted()
  for a in places {
    for b in places {
      is_as_good =
        [0, 1, 2].all(i => candidates[a.candidate][i].caught >= candidates[b.candidate][i].caught)
      expect not is_as_good or a.rank <= b.rank
    }
  }
}

test "the true rank is within the range that's given" (
  shares: [Share; 3],
  candidates: List<[Truth; 3]>,
) {
  true_ranks = ranks_of(
    shares.map(share => Int(share)),
    candidates.map(truths => truths.map(it => it.caught + it.hidden)),
  )
  for place in ranked(candidates.map(truths => covers_of(shares, truths))) {
    expect place.best <= true_ranks[place.candidate] <= place.worst
    expect place.best <= place.rank <= place.worst
  }
}

test "an unknown that can't change the order leaves the ranks settled" {
  places = ranked([
    [Portion { share: 1, caught: 1, at_best: 2 }],
    [Portion { share: 1, caught: 3, at_best: 9 }],
  ])
  expect places == [
    Ranked { candidate: 1, rank: 1, best: 1, worst: 1 },
    Ranked { candidate: 0, rank: 2, best: 2, worst: 2 },
  ]
}

test "ranking by kind gives the plain version's places" (
  shares: [Share; 2],
  candidates: List<[Truth; 2]>,
) {
  covers = (candidates + candidates.reversed()).map(truths => covers_of(shares, truths))
  expect ranked(covers) == plain_ranked(covers)
}
