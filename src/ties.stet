// Chooses among sets of flips that have the same span. The report shows the one that the plain
// meeting would come to first, so that it doesn't depend on which search found them.
import ./half { slice_of }
import ./meeting { Round }
import ./polynomial { Polynomial }
import ./quick { Powers, span }
import ./remainders { power_of_x }
import ./suspects
import ./workspace { Workspace }

// A set where the round would place it. Its halves are their offsets, in rising order.
type Placed { powers: Powers, slice: Int, low: List<Int>, high: List<Int> }

// The round goes by worker, by slice, by batch of suspects and then by low half. The batches take
// work to count, so that's left until they could change the answer.
pub fn first_met(
  polynomial: Polynomial,
  round: Round,
  sets: [Powers],
  edit workspace: Workspace,
) -> Powers {
  claim if succeeds { sets.has(result) }

  var placed = sets.map(powers => place(polynomial, round, powers))
  placed.sort_by(it => (it.slice % round.workers(), it.slice, listing_order(it.high)))
  slice = placed[0].slice
  placed.retain(it => it.slice == slice)

  // Any set after the first low half is in the same batch or a later one, so it can't win.
  placed.truncate(first_by_low_half(placed) + 1)
  if placed.size == 1 { return placed[0].powers }

  batches = suspects.batches(polynomial, round, slice, placed.map(it => it.high), edit workspace)
  placed.truncate(batches.count(batch => batch == batches[0]))
  placed[first_by_low_half(placed)].powers
}

fn place(polynomial: Polynomial, round: Round, powers: Powers) -> Placed {
  claim result.powers == powers

  bottom = (round.reach - span(powers)) % round.stride
  low = powers[..round.low().flips].map(power => bottom + power)
  high = powers[low.size..].reversed().map(power => round.reach - bottom - power)
  var remainder: u64 = 0
  if round.slice_bits > 0 {
    for power in low { remainder ^= power_of_x(polynomial, power) }
  }

  Placed { powers, slice: slice_of(meeting.scramble(remainder), round.slice_bits), low, high }
}

// Halves are listed by their stems, and then from the highest last flip down.
fn listing_order(offsets: [Int]) -> List<Int> {
  List.filled_by(offsets.size, i => if i + 1 < offsets.size { offsets[i] } else { -offsets[i] })
}

fn first_by_low_half(placed: [Placed]) -> Size {
  placed.find_min_by(it => listing_order(it.low)) else panic("there are no sets to choose from")
}
