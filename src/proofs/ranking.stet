// Why exposures are in order, why a tally counts the candidates that are ahead, and why a better
// protection can only help.
part of ranking

spec fn share_at(traffic: [Messages], own: Kind, is_hoped: Bool, level: Int) -> Int {
  traffic.sum(it => if level_at(own, is_hoped, it) == level { it.share } else { 0 })
}

proof fn less_is_an_order(a: Exposure, b: Exposure, c: Exposure) {
  claim not (is_less(a, b) and is_less(b, a))
  claim not is_less(a, c) or is_less(a, b) or is_less(b, c)
}

proof fn better_is_an_order(exposures: [Exposure]) {
  claim is_strict_weak_order(exposures, (a, b) => is_better(a, b))

  prove every a in exposures {
    every b in exposures {
      every c in exposures {
        not (is_less(a, b) and is_less(b, a))
          and (not is_less(a, c) or is_less(a, b) or is_less(b, c))
      }
    }
  } by {
    less_is_an_order(a, b, c)
  }
}

proof fn less_exposed_beats(
  traffic: [Messages],
  x: Exposure,
  a: Kind,
  is_a_hoped: Bool,
  y: Exposure,
  b: Kind,
  is_b_hoped: Bool,
) {
  require is_exposure_of(traffic, x, a, is_a_hoped), is_exposure_of(traffic, y, b, is_b_hoped)
  claim is_less(x, y) == beats(traffic, a, is_a_hoped, b, is_b_hoped)
}

spec fn members(kind_of: [Size], kind: Int) -> Int { kind_of.count(other => other == kind) }

spec fn members_of_all(kind_of: [Size], kinds: [Int]) -> Int {
  kinds.sum(kind => members(kind_of, kind))
}

proof fn members_add_up(kind_of: [Size], kinds: [Int]) {
  require every i in 0..kinds.size {
    every j in 0..i { kinds[j] != kinds[i] }
  }

  claim members_of_all(kind_of, kinds) == kind_of.count(kind => kinds.has(kind))

  if kinds.size > 0 { members_add_up(kind_of, kinds[..kinds.size - 1]) }
}

spec fn Tally.is_of(
  self,
  traffic: [Messages],
  kinds: [Kind],
  kind_of: [Size],
  is_hoped: Bool,
) -> Bool {
  @exposures.size == kinds.size
    and @sorted.size == kinds.size
    and @before.size == kinds.size + 1
    and (every kind, own in kinds { is_exposure_of(traffic, @exposures[kind], own, is_hoped) })
    and (every kind in @sorted { 0 <= kind < kinds.size })
    and (every kind in 0..kinds.size { @sorted.has(kind) })
    and (every i in 0..@sorted.size {
      every j in 0..i {
        @sorted[j] != @sorted[i] and not is_less(@exposures[@sorted[i]], @exposures[@sorted[j]])
      }
    })
    and every i, count in @before { count == members_of_all(kind_of, @sorted[..i]) }
}

spec fn Tally.is_below(self, i: Int, limit: Exposure) -> Bool {
  0 <= i < @sorted.size
    and 0 <= @sorted[i] < @exposures.size
    and is_less(@exposures[@sorted[i]], limit)
}

spec fn Tally.splits_at(self, end: Int, limit: Exposure) -> Bool {
  (end == 0 or @is_below(end - 1, limit)) and not @is_below(end, limit)
}

proof fn counts_those_ahead(
  traffic: [Messages],
  tally: Tally,
  kinds: [Kind],
  kind_of: [Size],
  are_hoped: Bool,
  limit: Exposure,
  own: Kind,
  is_hoped: Bool,
) {
  require tally.is_of(traffic, kinds, kind_of, are_hoped),
    is_exposure_of(traffic, limit, own, is_hoped)
  claim every end in 0..kinds.size + 1 {
    if tally.splits_at(end, limit) {
      tally.before[end] == ahead(traffic, kinds, kind_of, are_hoped, own, is_hoped)
    }
  } by {
    prove every i in 0..kinds.size { tally.is_below(i, limit) == (i < end) } by {
      if i < end {
        less_is_an_order(
          tally.exposures[tally.sorted[end - 1]],
          tally.exposures[tally.sorted[i]],
          limit,
        )
      } else {
        less_is_an_order(
          tally.exposures[tally.sorted[i]],
          tally.exposures[tally.sorted[end]],
          limit,
        )
      }
    }

    prove every kind in 0..kinds.size {
      tally.sorted[..end].has(kind) == beats(traffic, kinds[kind], are_hoped, own, is_hoped)
    } by {
      less_exposed_beats(
        traffic,
        tally.exposures[kind],
        kinds[kind],
        are_hoped,
        limit,
        own,
        is_hoped,
      )
    }

    members_add_up(kind_of, tally.sorted[..end])
    count_same(
      kind_of,
      kind => tally.sorted[..end].has(kind),
      kind => kind < kinds.size and beats(traffic, kinds[kind], are_hoped, own, is_hoped),
    )
  }
}

// If a beats b, then anything as good as a beats anything that b is as good as.
proof fn still_beats(
  traffic: [Messages],
  better: Kind,
  is_better_hoped: Bool,
  a: Kind,
  is_a_hoped: Bool,
  b: Kind,
  is_b_hoped: Bool,
  worse: Kind,
  is_worse_hoped: Bool,
) {
  require is_as_good(traffic, better, is_better_hoped, a, is_a_hoped),
    is_as_good(traffic, b, is_b_hoped, worse, is_worse_hoped)
  claim if beats(traffic, a, is_a_hoped, b, is_b_hoped) {
    beats(traffic, better, is_better_hoped, worse, is_worse_hoped)
  }

  prove every level in 0..level_count {
    exposed(traffic, better, is_better_hoped, level) <= exposed(traffic, a, is_a_hoped, level)
      and exposed(traffic, b, is_b_hoped, level) <= exposed(traffic, worse, is_worse_hoped, level)
  }
}

proof fn fewer_are_ahead(traffic: [Messages], kinds: [Kind], kind_of: [Size], a: Kind, b: Kind) {
  require is_as_good(traffic, a, false, b, false)
  claim ahead(traffic, kinds, kind_of, false, a, false)
    <= ahead(traffic, kinds, kind_of, false, b, false)

  if kind_of.last() is some(kind) {
    fewer_are_ahead(traffic, kinds, kind_of[..kind_of.size - 1], a, b)
    if kind < kinds.size {
      still_beats(traffic, kinds[kind], false, kinds[kind], false, a, false, b, false)
    }
  }
}

// This is about the first `count` candidates.
proof fn truth_is_between(
  traffic: [Messages],
  kinds: [Kind],
  kind_of: [Size],
  truths: [Kind],
  candidate: Size,
  count: Int,
) {
  spec own = kinds[kind_of[candidate]]
  spec truly_ahead =
    truths[..count].count(other => beats(traffic, other, false, truths[candidate], false))

  require candidate < kind_of.size,
    0 <= count <= kind_of.size,
    could_be(traffic, kinds, kind_of, truths)

  claim ahead(traffic, kinds, kind_of[..count], false, own, true) <= truly_ahead
  claim truly_ahead
    <= ahead(traffic, kinds, kind_of[..count], true, own, false)
      - Int(candidate < count and beats(traffic, own, true, own, false))

  if count > 0 {
    other = kinds[kind_of[count - 1]]
    truth_is_between(traffic, kinds, kind_of, truths, candidate, count - 1)
    still_beats(
      traffic,
      truths[count - 1],
      false,
      other,
      false,
      own,
      true,
      truths[candidate],
      false,
    )
    still_beats(
      traffic,
      other,
      true,
      truths[count - 1],
      false,
      truths[candidate],
      false,
      own,
      false,
    )
  }
}
