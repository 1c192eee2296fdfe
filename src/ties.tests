import ./example { Example }
import ./model { NarrowWidth }
import ./samples { drawn }

type Few = Int where 1 <= it <= 9
type FewBits = Int where 0 <= it <= 4

// The batches are tiny, so that they often decide.
test "it chooses the set that the plain meeting comes to first" (
  width: NarrowWidth,
  seed: u64,
  tuning: [Few; 5],
  slice_bits: FewBits,
) {
  polynomial = drawn(width / 2 + 6, seed)
  [stride, filter_words, max_suspects, below, beyond] = tuning
  for flips, length in model.shortest_lengths(polynomial, 10) {
    first = length + polynomial.width - 1
    sets = model.sets_of_span(polynomial, flips, first)
    if sets.size == 1 or not (4 <= flips <= 8) { continue }
    if model.shortest_lengths(polynomial, length).any((fewer, _) => fewer < flips) { continue }

    cleared = max(first - below, 0)
    reach = first + beyond - 1
    round = Round { flips, cleared, reach, stride, slice_bits, filter_words, max_suspects }
    var workspace = Workspace.new(round.words() * 8)
    chosen = Example.from_powers(polynomial, first_met(polynomial, round, sets, edit workspace))
    expect meeting.shortest(polynomial, round, edit workspace)?.positions == chosen.positions
  }
}
