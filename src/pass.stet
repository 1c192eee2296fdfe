// Plans one pass of the search in free_flips: which spans it covers, and how it spends its bits.
import ./pair_sums { row }
import ./polynomial { Width }

// This many halves take far longer than waking another core.
const long_pass = 200_000.0

// How many flips each half has.
pub type HalfFlips = Int where 1 <= it <= 2

// A pass examines the spans above `cleared`, up to `reach`. It frees the powers below `window`, and
// then `marks` powers that are a window apart. Any set in the pass can be moved so that its bottom
// is in the window and its top is on a mark.
pub data Pass { width: Width, flips: Int, cleared: Size, reach: Size, window: Size, marks: Size }

// Returns the next pass on the way to `goal`. Its keys depend on its reach, and its reach on how
// many bits the keys leave, so a first plan gives the number of keys.
pub fn Pass.after(width: Width, flips: Int, cleared: Size, goal: Size) -> Pass {
  guess = Pass.planned(width, flips, cleared, goal, cleared)
  Pass.planned(width, flips, cleared, goal, guess.reach - guess.marks)
}

inline fn Pass.planned(width: Width, flips: Int, cleared: Size, goal: Size, keys: Size) -> Pass {
  free = flips - 2 * half_of(flips)
  spare = width - bits_to_match(half_of(flips), keys)

  // The bits are shared evenly among the free flips. With many flips the work climbs steeply, so
  // the ends get one less, to overshoot an example by less.
  ends = max(2 * spare / free - Int(free > 2), 2)
  window = ends / 2
  marks = min(ends - window, (goal - cleared).ceil_div(window))
  Pass { width, flips, cleared, reach: min(cleared + window * marks, goal), window, marks }
}

inline fn half_of(flips: Int) -> HalfFlips {
  if flips < 6 { 1 } else { 2 }
}

pub inline fn Pass.half(self) -> HalfFlips { half_of(@flips) }

// Returns how many bits it takes for most halves of these keys to collide with none by chance. A
// collision costs more in a table that has outgrown the nearest cache, so that gets one more.
pub inline fn bits_to_match(half: HalfFlips, keys: Size) -> Int {
  halves = if half == 1 { keys } else { keys * keys / 2 }
  max(u64(halves).bit_width() + 1, 2) + Int(halves > 2_000_000)
}

pub fn Pass.mark(self, number: Int) -> Int { @cleared + @window * (number + 1) }

// Returns the highest power that it uses.
pub fn Pass.top(self) -> Int { @mark(@marks - 1) }

// Returns the part of the pass that its first few marks cover.
pub fn Pass.cut_to(self, marks: Size) -> Pass {
  Pass { ..self, marks, reach: min(@reach, @mark(marks - 1)) }
}

// Returns how many flips are neither an end nor part of a half.
pub fn Pass.depth(self) -> Int { @flips - 2 * @half() - 2 }

// Whether it lists enough halves to be worth sharing among cores.
pub fn Pass.is_long(self) -> Bool {
  var halves = F64(@cleared)
  for flips in 2..=@half() + @depth() { halves *= F64(@cleared) / F64(flips) }
  @flips > 4 and halves > long_pass * F64(@window).powi(@depth())
}

// A list of keys has the powers above the window, without the marks.
pub fn Pass.power_at(self, index: Int) -> Int {
  power = index + @window
  if power < @mark(0) { return power }
  power + (power - @mark(0)) / (@window - 1) + 1
}

pub fn Pass.list_words(self) -> Size { (@top() + 1 - @window).round_up(row) }

// A worker has a list of keys for each depth, and the tables in which the halves meet.
pub fn Pass.worker_words(self) -> Size {
  keys = @list_words()
  singles = keys + 1 + (1 << bits_to_match(1, keys))
  pairs = if @half() == 1 { 0 } else { PairPlan.of(keys, @width, @width).words(keys) }
  (@depth() + 1) * keys + max(singles, pairs)
}

// How pairs meet: their top `group_bits` choose a slice, and the next `slot_bits` a slot.
pub data PairPlan { group_bits: Int, slot_bits: Int }

// Small groups are slow to list, and large ones need a table that's too large for the cache.
const keys_per_group = 8
const cached_slot_bits = 12

// The keys have `bits_left` bits that aren't free.
pub inline fn PairPlan.of(keys: Size, bits_left: Int, max_slot_bits: Int) -> PairPlan {
  wanted = bits_to_match(2, keys)
  bits = min(wanted, bits_left)
  group_bits =
    min(u64(keys / keys_per_group).bit_width(), wanted - cached_slot_bits).clamp(1, bits - 1)
  PairPlan { group_bits, slot_bits: min(bits - group_bits, max_slot_bits) }
}

// Returns enough words for these keys or fewer, with room for twice as many halves as a slice of
// them usually has.
pub fn PairPlan.words(self, keys: Size) -> Size {
  halves = max(keys_per_group * keys, min(keys * keys / 2, 1 << cached_slot_bits)) + keys + row
  pair_sums.words(keys, @group_bits) + (1 << @slot_bits) + halves
}
