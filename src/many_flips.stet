// Searches for three or more flips, in rounds that reach further and further. It stops at the first
// example, or where the next round's tables wouldn't fit in the memory cap.
//
// The rounds are those of the plain meeting, which copes with any polynomial. They decide how far a
// cap reaches and which example is shown, even when a quick search does their work.
import ./example { Example }
import ./five_flips
import ./free_flips
import ./half { SliceBits }
import ./meeting { Round }
import ./polynomial { Polynomial }
import ./profile { Finding, Length }
import ./protection { catches, is_clear }
import ./quick { Powers, Unsuited, are_alike, are_shortest, span }
import ./three_flips
import ./ties
import ./workspace { OverQuota, Workspace }

// With two halves to a word, about one high half in 200 passes the filter by chance.
const halves_per_word = 2.0
const halves_per_suspect = 32.0

// A slice of this many low halves has a filter that fits in a core's own cache.
const halves_per_slice = 131_072.0

// Fewer halves than this aren't worth handing to another core.
const halves_per_worker = 16_384.0

// More slices stop paying when a stem has fewer halves than this in each.
const halves_per_stem = 2.0

// Beyond this, a quick search's table outgrows the cache, and the plain meeting is quicker.
table max_quick_reach(flips: Int) -> Int {
  3    => 1 << 21
  4    => 1 << 17
  else => half.max_count
}

// Below this, or in a narrower check, five flips are found more quickly by freeing three of them.
const min_reach_of_five = 800

// These searches are only tested. The claims that name this suppose that each call of one was
// right, if it was told the truth about what had been cleared.
pub spec fn tested_searches_missed_nothing() -> Bool {
  (every five_flips.shortest_sets(polynomial, cleared, reach, _) returned sets {
    not is_clear(polynomial, 5, cleared) or are_shortest(polynomial, 5, reach, sets)
  })
    and (every free_flips.shortest_sets(polynomial, flips, cleared, reach, _) returned sets {
      not is_clear(polynomial, flips, cleared) or are_shortest(polynomial, flips, reach, sets)
    })
    and (every meeting.shortest(polynomial, round, _) returned found {
      not is_clear(polynomial, round.flips, round.cleared)
        or is_shortest(polynomial, round.flips, round.reach, found)
    })
}

// No set is shorter than the example. If there's none, there's no set within `reach`.
spec fn is_shortest(polynomial: Polynomial, flips: Int, reach: Int, found: Example?) -> Bool {
  example = found else return is_clear(polynomial, flips, reach)
  catches(polynomial, flips, example.length - 1)
}

// Examines the messages that are longer than `cleared` bits, up to `longest` or as far as the
// workspace allows. There mustn't be an example of this many flips within `cleared`.
pub fn search(
  polynomial: Polynomial,
  flips: Int,
  cleared: Length,
  longest: Length,
  edit workspace: Workspace,
) -> Finding fails OverQuota {
  require 3 <= flips <= polynomial.term_count()
  claim if succeeds and catches(polynomial, flips, cleared) and tested_searches_missed_nothing() {
    catches(polynomial, flips, result.cleared)
  }

  // A frame's span is from its first bit to its last.
  extra = polynomial.width - 1
  max_words = workspace.whole_capacity()
  var done = cleared + extra, goal = longest + extra, is_quick = true
  while done < goal {
    invariant if catches(polynomial, flips, cleared) and tested_searches_missed_nothing() {
      is_clear(polynomial, flips, done)
    }

    // A quick search takes all the rounds that are sure to fit at once.
    reach = next_reach(flips, done, goal, end => {
      is_quick and end <= max_quick_reach(flips) and surely_fits(flips, end, max_words)
    })

    if not surely_fits(flips, reach, max_words)
        and affordable_round(flips, done, reach, max_words) is none {
      goal = furthest_reach(flips, done, reach, max_words)
      continue
    }

    found = if is_quick {
      quick_example(polynomial, flips, done, reach, edit workspace) catch Unsuited(_) {
        is_quick = false
        continue
      }
    } else {
      // A quota is never spent on the plain meeting, since the whole cap may suit a quick search.
      if workspace.is_quota() { fail OverQuota {} }
      round =
        affordable_round(flips, done, reach, workspace.capacity()) else panic("a round doesn't fit")
      meeting.shortest(polynomial, round, edit workspace)
    }

    if found is some(example) { return Finding.of(example) }
    done = reach
  }

  Finding { cleared: done - extra }
}

// Does the work of the rounds from `done` to `reach`.
fn quick_example(
  polynomial: Polynomial,
  flips: Int,
  done: Size,
  reach: Size,
  edit workspace: Workspace,
) -> Example? {
  claim if succeeds and is_clear(polynomial, flips, done) and tested_searches_missed_nothing() {
    is_shortest(polynomial, flips, reach, result)
  }

  sets = quick_sets(polynomial, flips, done, reach, edit workspace)
  first = try sets.first()
  if sets.size == 1 { return Example.from_powers(polynomial, first) }

  end = next_reach(flips, span(first) - 1, reach, _ => false)
  start = max(reach_before(flips, end), done)
  round = affordable_round(flips, start, end, workspace.whole_capacity())
    else panic("a round doesn't fit")
  Example.from_powers(polynomial, ties.first_met(polynomial, round, sets, edit workspace))
}

fn quick_sets(
  polynomial: Polynomial,
  flips: Int,
  done: Size,
  reach: Size,
  edit workspace: Workspace,
) -> List<Powers> {
  claim if succeeds { are_alike(result) }
  claim if succeeds and is_clear(polynomial, flips, done) and tested_searches_missed_nothing() {
    are_shortest(polynomial, flips, reach, result)
  }

  if flips > polynomial.width or reach > max_quick_reach(flips) { fail Unsuited {} }
  match flips {
    3 => three_flips.shortest_sets(polynomial, reach, edit workspace)
    5 if polynomial.width > 32 and reach > min_reach_of_five =>
      five_flips.shortest_sets(polynomial, done, reach, edit workspace)
    else => free_flips.shortest_sets(polynomial, flips, done, reach, edit workspace)
  }
}

// Rounds are spaced so that the last one ends at the goal. Returns the end of the first one after
// `done`, or of the last one that `can_skip_to` accepts.
fn next_reach(flips: Int, done: Int, goal: Int, can_skip_to: fn(Int) -> Bool) -> Int {
  var reach = goal
  while reach_before(flips, reach) > done and not can_skip_to(reach) {
    reach = reach_before(flips, reach)
  }

  reach
}

// Each round takes several times the work of the one before, so little is wasted on building the
// tables again, or on going past an example.
fn reach_before(flips: Int, reach: Int) -> Int { reach - max(4 * reach / (flips + 3), 1) }

// Whether every round up to this reach is affordable, by a bound that's far quicker than a plan.
// Neither half has more stems or halves than there are choices of up to flips / 2 offsets. A stem
// takes two words, and the filters and suspects take under one for each half.
fn surely_fits(flips: Int, reach: Int, max_words: Int) -> Bool {
  offsets = F64(reach + 1)
  var ways = 1.0, choices = 1.0
  for chosen in 1..=flips / 2 {
    ways *= (offsets - F64(chosen - 1)) / F64(chosen)
    choices += ways
  }

  5.0 * (choices + offsets) + 512.0 <= F64(min(max_words, half.max_count))
}

// Bisects for the longest round that fits, and returns `done` if it finds none.
fn furthest_reach(flips: Int, done: Int, too_far: Int, max_words: Int) -> Int {
  var fits = done, does_not_fit = too_far
  while does_not_fit - fits > 1 {
    middle = fits + (does_not_fit - fits) / 2
    if affordable_round(flips, done, middle, max_words) is none {
      does_not_fit = middle
    } else {
      fits = middle
    }
  }

  fits
}

fn affordable_round(flips: Int, done: Int, reach: Int, max_words: Int) -> Round? {
  claim if result is some(round) { round.words() <= max_words }
  claim if result is some(round) {
    round.flips == flips and round.cleared == done and round.reach == reach
  }

  if reach >= half.max_count { return none }
  plain = Round { flips, cleared: done, reach }
  strided = Round { ..plain, stride: balanced_stride(plain) }
  stems = max(strided.low().stem_count(), strided.high().stem_count())
  if stems > F64(half.max_count) { return none }

  // More slices need smaller filters. Nothing slower than that is tried when memory is short, so
  // the cap keeps the time in bounds too.
  halves = strided.low().count()
  for_cores = min(halves / halves_per_worker, F64(meeting.max_workers))
  most = max(halves / stems / halves_per_stem, for_cores)
  quickest = (halves / halves_per_slice).clamp(for_cores, most)
  for slice_bits in bits_for(quickest)..=bits_for(most) {
    if sliced(strided, slice_bits) is some(round) and round.words() <= max_words { return round }
  }

  none
}

// Returns none if a table would have too many entries to number.
fn sliced(round: Round, slice_bits: SliceBits) -> Round? {
  slices = F64(1 << slice_bits)
  Round {
    ..round,
    slice_bits,
    filter_words: try table_size(round.low().count() / slices / halves_per_word),
    max_suspects: try table_size(round.high().count() / slices / halves_per_suspect),
  }
}

// A stride multiplies the low halves, which are listed twice, and divides the high ones.
fn balanced_stride(round: Round) -> Size {
  if round.flips % 2 == 1 { return 1 }  // The low half has the extra flip, so they're even already.
  ratio = round.high().count() / (2.0 * round.low().count())
  ratio.sqrt().round().to_int_clamped(1, round.reach - round.cleared)
}

// Rounds a number of slices down to a power of two.
fn bits_for(slices: F64) -> SliceBits {
  u64(slices.to_int_clamped(1, half.max_count)).bit_width() - 1
}

fn table_size(entries: F64) -> Size? { (entries + 4.0).floor().to_int(1, half.max_count) }
