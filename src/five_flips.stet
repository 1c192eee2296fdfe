// Finds five flips by meeting a tight half of three flips with a loose half of two.
//
// The middle flip is within half the span of one end, so the three flips on that side are *tight*.
// The set is moved so that their lowest is in a window of low powers, and the set's other end is on
// a mark, which is a multiple of the window. A power in the window is just a low bit of the
// remainder, so that flip needn't be listed. The halves only have to agree on the other bits.
import ./collisions { Bucket }
import ./pair_sums { Groups, row }
import ./polynomial { Polynomial }
import ./quick { Crowded, Patience, Powers, Shortest, each_index_of, spread }
import ./remainders { over_x, times_x }
import ./workspace { Workspace }

// A step that reaches this far is worth sharing among cores.
const long_reach = 1200

// A longer window saves little. If the terms are all low, hundreds of remainders would lie within
// it, and their halves would all collide.
const max_window = 32

// Returns every set that has the least span, if that's within `reach`. There mustn't be one within
// `cleared`.
pub fn shortest_sets(
  polynomial: Polynomial,
  cleared: Size,
  reach: Size,
  edit workspace: Workspace,
) -> List<Powers> {
  require polynomial.width >= 5
  claim if succeeds { quick.are_alike(result) }

  // Three in four polynomials have a set within this span, so the first step goes straight there.
  usual = (35.0 * 2.0.powi(polynomial.width)).sqrt().sqrt().to_int() else panic("it's under 2^18")
  var done = cleared
  while done < reach {
    step = Step.of(polynomial.width, done, min(max(usual, done + done / 3 + 1), reach))
    shared = step.shared_words()
    (is_long, own) = (step.reach > long_reach, step.worker_words())
    shortest = quick.with_room(edit workspace, is_long, shared, own, (edit words, team) => {
      build(polynomial, step, edit words[..shared])
      search(step, words[..shared], edit words[shared..], team)
    })

    if not shortest.sets.is_empty() { return shortest.all_sets() }
    done = step.reach
  }

  []
}

// A step examines the spans above `cleared`, up to `reach`. Halves have to agree on the bits above
// the window. The top `group_bits` of those choose a slice, and the rest a bit of its filter.
data Step { width: Int, cleared: Size, reach: Size, window: Size, group_bits: Size }

fn Step.of(width: Int, cleared: Size, reach: Size) -> Step {
  to_match = u64(reach * reach).bit_width()
  window = (width - to_match).clamp(1, min(cleared / 2 + 1, max_window))
  group_bits = u64(reach / 16).bit_width().clamp(1, width - window - 1)
  Step { width, cleared, reach, window, group_bits }
}

// The keys are the spread remainders of the powers from -reach up, so this many on each side of 0.
fn Step.side(self) -> Size { @reach + @window }

fn Step.tight(self) -> Size { @reach / 2 + @window }

fn Step.filter_bits(self) -> Size {
  min(@width - @window, u64(@reach * @reach).bit_width()) - @group_bits
}

fn Step.filter_words(self) -> Size { (1 << @filter_bits()).ceil_div(64) }

// A slice usually has under half as many.
fn Step.max_halves(self) -> Size {
  ((@tight() * @tight() + 4 * @side() * @side() / @window) >> @group_bits) + @width * @width + row
}

fn Step.table_bits(self) -> Size { min(u64(@max_halves() / 8).bit_width(), @filter_bits()) }

fn Step.worker_words(self) -> Size { @filter_words() + (1 << @table_bits()) + @max_halves() }

// The keys come first, and then the groups of those below the window's top, of those from 0 up, and
// of the tight ones.
fn Step.part_at(self, part: Int) -> Size {
  @reach + @side() + part * pair_sums.words(@side(), @group_bits)
}

fn Step.shared_words(self) -> Size { @part_at(2) + pair_sums.words(@tight(), @group_bits) }

simd fn build(polynomial: Polynomial, step: Step, edit words: [u64]) {
  Step { width, reach, window, group_bits, .. } = step
  var rising: u64 = 1, falling: u64 = 1
  for power in 0..step.side() {
    words[reach + power] = spread(rising, window, width)
    rising = times_x(polynomial, rising)
    if power <= reach { words[reach - power] = spread(falling, window, width) }
    falling = over_x(polynomial, falling)
  }

  keys = step.part_at(0)
  for part, (first, count) in [(0, step.side()), (reach, step.side()), (reach, step.tight())] {
    words.edit_split(keys, (edit all, edit groups) => {
      pair_sums.build(
        edit groups[step.part_at(part) - keys..],
        all[first..first + count],
        width,
        group_bits,
      )
    })
  }
}

type Tables { step: Step, keys: [u64], below: Groups, above: Groups, tight: Groups }

fn search(step: Step, shared: [u64], edit scratch: [u64], workers: Int) -> Shortest {
  tables = Tables {
    step,
    keys: shared[..step.part_at(0)],
    below: Groups.view(shared[step.part_at(0)..], step.width, step.group_bits),
    above: Groups.view(shared[step.part_at(1)..], step.width, step.group_bits),
    tight: Groups.view(shared[step.part_at(2)..], step.width, step.group_bits),
  }

  filter_end = step.filter_words()
  table_end = filter_end + (1 << step.table_bits())
  quick.on_workers(edit scratch, workers, (worker, edit own) => {
    tables.meet(
      worker,
      workers,
      edit own[..filter_end],
      edit own[filter_end..table_end],
      edit own[table_end..],
    )
  })
}

// Calls visit with the index of each mark's key, and the groups that its half's other flip is in.
inline fn Tables.each_mark<E>(self, visit: fn(Int, Groups) fails E) {
  Step { cleared, reach, window, .. } = @step
  for top in (cleared + 1).round_up(window)..reach + window by window { visit(reach + top, @above) }

  // A loose half that's below the tight one takes up at least half of the span.
  for drop in max(cleared / 2 + 2 - window, 1).round_up(window)..=reach by window {
    visit(reach - drop, @below)
  }
}

// Each kind of half goes through a filter of the other kind, and the few that are left meet.
simd fn Tables.meet(
  self,
  worker: Int,
  workers: Int,
  edit filter: [u64],
  edit table: [u64],
  edit halves: [u64],
) -> Shortest {
  Step { width, window, group_bits, .. } = @step
  shift = width - group_bits - @step.filter_bits()
  bucket = Bucket.below(width, group_bits + @step.table_bits(), @step.table_bits())
  var shortest = Shortest.within(5, @step.reach), patience = Patience.new()
  collisions.clear(edit table)
  for slice in worker..@tight.count() by workers {
    var loose = 0
    @each_mark((mark, groups) => {
      loose = groups.list_with(@keys[mark], slice, edit halves, loose) else fail Crowded {}
    })

    if slice == 0 { loose = merge_zeros(edit halves[..loose]) }
    tight = @tight.list(slice, edit halves[loose..]) else fail Crowded {}
    patience.earn(loose + tight)
    fill_filter(edit filter, halves[..loose], shift)
    tight_left = keep_passing(filter, edit halves[loose..loose + tight], shift)
    fill_filter(edit filter, halves[loose..loose + tight_left], shift)
    loose_left = keep_passing(filter, edit halves[..loose], shift)
    halves.copy_items(loose, loose_left, tight_left)

    collisions.each_pair(edit halves[..loose_left + tight_left], edit table, bucket, (a, b) => {
      patience.spend(1)
      if (a ^ b).count_ones() == 1 and (a ^ b) >> window == 0 {
        @consider(a, b, edit shortest, edit patience)
      }
    })
  }

  shortest
}

// Each mark was also added to itself, and so many zeros would all collide. This leaves just the
// first, and returns how many halves there are then.
fn merge_zeros(edit halves: [u64]) -> Size {
  var kept = (halves.find(0) else return halves.size) + 1
  for at in kept..halves.size {
    half = halves[at]
    halves[kept] = half
    kept += Int(half != 0)
  }

  kept
}

inline fn fill_filter(edit filter: [u64], halves: [u64], shift: Int) {
  filter.fill(0)
  for half in halves {
    place = half >> shift
    filter[Int((place >> 6) & u64(filter.size - 1))] |= u64(1) << Int(place & 63)
  }
}

// Moves the halves that pass to the front, and returns how many there are.
inline fn keep_passing(filter: [u64], edit halves: [u64], shift: Int) -> Size {
  var kept = 0
  for at in 0..halves.size {
    half = halves[at]
    place = half >> shift
    halves[kept] = half
    kept += Int((filter[Int((place >> 6) & u64(filter.size - 1))] >> Int(place & 63)) & 1)
  }

  kept
}

simd fn Tables.consider(self, a: u64, b: u64, edit shortest: Shortest, edit patience: Patience) {
  in_window = @step.reach + (a ^ b).trailing_zeros()
  @each_half_with(a, (i, j) => {
    @each_half_with(b, (k, l) => {
      patience.spend(@keys.size)
      shortest.keep([in_window, i, j, k, l])
    })
  })
}

// The tables only keep a half's key, so this works out the indexes of its flips.
inline fn Tables.each_half_with<E>(self, key: u64, visit: fn(Int, Int) fails E) {
  for i in @step.reach..@step.reach + @step.tight() {
    if @tight.may_have(@keys[i] ^ key) {
      each_index_of(@keys, i + 1, @keys[i] ^ key, j => visit(i, j))
    }
  }

  @each_mark((mark, groups) => {
    if groups.may_have(@keys[mark] ^ key) {
      each_index_of(@keys, 0, @keys[mark] ^ key, j => visit(mark, j))
    }
  })
}
