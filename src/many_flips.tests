import ./polynomial { Width }
import ./samples { Regularity, drawn, ethernet, jones, regular }
import ./two_flips

type Flips = Int where 3 <= it <= 9
type QuickWidth = Int where 8 <= it <= 22
type WideWidth = Int where 23 <= it <= 64

// Checks of these widths often miss five flips just beyond the reach where five_flips takes over.
type FiveFlipsWidth = Int where 33 <= it <= 38

fn search_within(
  polynomial: Polynomial,
  flips: Int,
  cleared: Length,
  longest: Length,
  memory: Int,
) -> Finding {
  var workspace = Workspace.new(memory)
  search(polynomial, flips, cleared, longest, edit workspace)
}

test "a search stops at the longest message, or at the first example" {
  expect search_within(ethernet, 5, 1, 268, 1 << 20) == Finding { cleared: 268 }
  expect search_within(ethernet, 5, each(1, 268), each(269, 1 << 60), 1 << 20).example?.length
    == 269
}

test "with no memory, nothing more is examined" {
  expect search_within(ethernet, each(3, 4, 15), 5, 1000, 0) == Finding { cleared: 5 }
}

// The polynomial's own terms are more flips than a quick search takes.
test "what a quick search leaves is done with the whole cap, and never in a quota" {
  all_ones = Polynomial { width: 4, taps: 0xF }
  var whole = Workspace.new(1 << 20, 2), quotas = whole.quotas()
  expect quick_example(all_ones, 5, 4, 9, edit whole) fails Unsuited {}
  expect search(all_ones, 5, 1, 6, edit quotas[0]) fails OverQuota {}
  expect search(all_ones, 5, 1, 6, edit whole).example?.flips() == 5
}

test "more memory reaches further" {
  set_time_limit(120s)
  flips = each(3..=8)
  reaches = [128 << 10, 512 << 10, 2 << 20].map(
    memory => search_within(jones, flips, 1, 1 << 60, memory).cleared
  )
  expect reaches[0] <= reaches[1] < reaches[2]
}

test "a round that doesn't fit is cut into more slices" {
  roomy = try affordable_round(4, 1000, 100_000, 1 << 30)
  tight = try affordable_round(4, 1000, 100_000, roomy.words() - 1)
  expect tight.slice_bits > roomy.slice_bits and tight.stride == roomy.stride
}

test "a round with too many entries to number isn't tried, whatever the cap" {
  expect affordable_round(3, 1 << 31, 1 << 32, Int.max_value()) is none
  expect affordable_round(65, 64, 200, Int.max_value()) is none
}

// The search as it was before it had quick ways, with the plain meeting in every round.
fn plain_search(
  polynomial: Polynomial,
  flips: Int,
  cleared: Length,
  longest: Length,
  memory: Int,
) -> Finding {
  var workspace = Workspace.new(memory)
  extra = polynomial.width - 1
  var done = cleared + extra, goal = longest + extra
  while done < goal {
    var reach = goal
    while reach - max(4 * reach / (flips + 3), 1) > done {
      reach -= max(4 * reach / (flips + 3), 1)
    }

    round = affordable_round(flips, done, reach, workspace.capacity()) else {
      goal = furthest_reach(flips, done, reach, workspace.capacity())
      continue
    }

    if meeting.shortest(polynomial, round, edit workspace) is some(example) {
      return Finding.of(example)
    }

    done = round.reach
  }

  Finding { cleared: done - extra }
}

// Takes each count as far as fewer flips were cleared, as a survey does.
fn expect_plain_findings(polynomial: Polynomial, longest: Length, memory: Int) {
  var relevant = longest, workspace = Workspace.new(1 << 20)
  relevant = min(relevant, two_flips.search(polynomial, longest, edit workspace).cleared)
  for flips in 3..polynomial.term_count() {
    if relevant < 2 { return }
    if flips % 2 == 1 and polynomial.term_count() % 2 == 0 { continue }
    plain = plain_search(polynomial, flips, 1, relevant, memory)
    found = search_within(polynomial, flips, 1, relevant, memory)
    expect found.cleared == plain.cleared and found.example?.positions == plain.example?.positions
    relevant = plain.cleared
  }
}

test "it reaches as far as the plain search, and shows the same example" (
  width: QuickWidth,
  seed: u64,
  longest: u16,
  memory_bits: u8,
) {
  memory = (1024 + Int(seed % 1024)) << (memory_bits % 12)
  expect_plain_findings(drawn(width, seed), 1 + Int(longest *% 40_503), memory)
}

test "it agrees with the plain search on wide, dense checks" (width: WideWidth, seed: u64) {
  set_time_limit(120s)
  expect_plain_findings(drawn(width, seed), 1 << 14, 1 << 16)
}

test "so does the search for five flips, where it's chosen" (width: FiveFlipsWidth, seed: u64) {
  set_time_limit(120s)
  drawn_one = drawn(width, seed)

  // With an even number of terms, there would be nothing to find.
  taps = drawn_one.taps ^ (if drawn_one.term_count() % 2 == 0 { 2 } else { 0 })
  polynomial = Polynomial { width, taps }
  if polynomial.term_count() < 9 { return }
  plain = plain_search(polynomial, 5, 1, 3000, 4 << 20)
  found = search_within(polynomial, 5, 1, 3000, 4 << 20)
  expect found.cleared == plain.cleared and found.example?.positions == plain.example?.positions
}

// The halves of a sparse polynomial collide far more often than chance would have it.
test "it agrees with the plain search on sparse polynomials" (width: Width, terms: [u8; 4]) {
  var taps: u64 = 1
  for term in terms { taps |= u64(1) << (Int(term) % width) }
  expect_plain_findings(Polynomial { width, taps }, 300, 1 << 18)
}

// Longer spans than these take the plain search too long in a test.
table longest_compared(flips: Int) -> Int {
  3..=4 => 3000
  5     => 1000
  6     => 400
  7     => 180
  else  => 110
}

test "with enough memory, the quick searches cope with any regular check" (
  regularity: Regularity,
  seed: u64,
) {
  set_time_limit(120s)
  polynomial = regular(regularity, seed)
  var workspace = Workspace.new(64 << 20)
  var relevant = two_flips.search(polynomial, 3000, edit workspace).cleared
  for flips in 3..min(polynomial.term_count(), 9) {
    relevant = min(relevant, longest_compared(flips) - polynomial.width)
    if relevant < 2 { return }
    plain = plain_search(polynomial, flips, 1, relevant, 64 << 20)
    reach = relevant + polynomial.width - 1
    found = quick_example(polynomial, flips, polynomial.width, reach, edit workspace)
    expect found?.positions == plain.example?.positions
    relevant = plain.cleared
  }
}

test "a round that surely fits is affordable" (flips: Flips, reach: u16, done: u16) {
  end = flips + Int(reach) % (1 << (40 / flips))
  start = Int(done) % end
  var max_words = 512
  while max_words < 1 << 40 and not surely_fits(flips, end, max_words) {
    max_words += max_words / 16
  }

  expect affordable_round(flips, start, end, max_words) is not none
}
