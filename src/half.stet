// One half of a set of flips, seen from its own end of the frame. A flip is an offset from that
// end. Each offset has a key, and the key of several flips is the exclusive or of theirs.
//
// There are far too many halves to store, so they're listed a slice at a time, where a slice has
// the halves whose keys start with the same bits. What's stored is each stem, which is a half
// without its last flip. A stem's key decides how its last flip's key has to start, so with the
// offsets grouped that way, no time goes on halves from other slices.

// An offset and a stem's number share a word, so each has 32 bits.
pub const max_count = (1 << 32) - 1

// There are 2^bits slices.
pub type SliceBits = Int where 0 <= it <= 31

// A half has `flips` rising offsets, all below `room`. The first of them is one of the anchors,
// which are 0, spacing, 2 * spacing and so on. A half of just one flip may be at any offset.
pub data Shape { flips: Int, room: Size, anchors: Size, spacing: Size }
  where flips >= 1, room <= max_count, spacing >= 1

// Returns the number of halves. It's an estimate once it's over 2^53.
pub fn Shape.count(self) -> F64 {
  if @flips == 1 { F64(@room) } else { @beginnings(@flips) }
}

pub fn Shape.stem_count(self) -> F64 {
  var count = 1.0
  for flips in 1..@flips { count += @beginnings(flips) }
  count
}

// Returns how many words the tables of a Half take. They're its starts, entries and stems, in
// order.
pub fn Shape.words(self, slice_bits: SliceBits) -> Size {
  stems = @stem_count().to_int(1, max_count) else panic("too many stems were planned")
  @stems_at(slice_bits) + 2 * stems
}

fn entries_at(slice_bits: SliceBits) -> Size { (1 << slice_bits) + 1 }

fn Shape.stems_at(self, slice_bits: SliceBits) -> Size { entries_at(slice_bits) + 2 * @room }

// Returns where a half's first few flips have to end, to leave room for the rest.
pub fn Shape.room_for(self, flips: Int) -> Int { @room - (@flips - flips) }

// Returns how many ways there are to choose a half's first few flips.
fn Shape.beginnings(self, flips: Int) -> F64 {
  var count = 0.0
  for anchor in 0..@anchors {
    count += choose(@room_for(flips) - anchor * @spacing - 1, flips - 1)
  }

  count
}

fn choose(n: Int, k: Int) -> F64 {
  if n < k { return 0.0 }
  var ways = 1.0
  for i in 1..=k { ways = ways * F64(n - k + i) / F64(i) }
  ways
}

// Names some flips, by a stem's number in the high 32 bits and the last flip's offset plus 1 in the
// low 32. The choice 0 has no flips.
pub type Choice = u64

inline fn extended(stem: Int, offset: u64) -> Choice { (u64(stem) << 32) | (offset + 1) }

// Returns the offset after the last flip.
pub inline fn end_of(choice: Choice) -> u64 { choice & 0xffff_ffff }

// - An entry is two words, an offset's key and the offset. Group g is the words from starts[g] to
//   starts[g + 1], with the highest offset first.
// - A stem is two words, its key and its Choice. The halves' stems are those from `first_full` on.
//   Before them come their own stems, and so on, from which a half's offsets are read back.
pub type Half {
  starts: [u64],
  entries: [u64],
  stems: [u64],
  first_full: Size,
  slice_bits: SliceBits,
}

// Fills in `words`, which has the size that `Shape.words` gives, for `Half.view` to read.
pub fn build(edit words: [u64], shape: Shape, slice_bits: SliceBits, key_at: fn(Int) -> u64) {
  entries = entries_at(slice_bits)
  stems = shape.stems_at(slice_bits)
  group_offsets(edit words[..entries], edit words[entries..stems], slice_bits, key_at)
  grow_stems(edit words[stems..], shape, key_at)
}

pub fn Half.view(words: [u64], shape: Shape, slice_bits: SliceBits) -> Half {
  from words

  entries = entries_at(slice_bits)
  stems = shape.stems_at(slice_bits)
  full = if shape.flips == 1 { 1.0 } else { shape.beginnings(shape.flips - 1) }
  Half {
    starts: words[..entries],
    entries: words[entries..stems],
    stems: words[stems..],
    first_full: (shape.stem_count() - full).to_int() else panic("too many stems were planned"),
    slice_bits,
  }
}

// Calls visit with the key of each half in the slice.
pub inline fn Half.each_in(self, slice: Int, visit: fn(u64, Choice)) {
  for stem in @first_full..@stems.size / 2 {
    key = @stems[2 * stem]
    free = end_of(@stems[2 * stem + 1])
    group = slice_of(key, @slice_bits) ^ slice
    entries = @entries[Int(@starts[group])..Int(@starts[group + 1])]
    for at in 0..entries.size - 1 by 2 {
      offset = entries[at + 1]
      if offset < free { break }
      visit(key ^ entries[at], extended(stem, offset))
    }
  }
}

// Returns the half's offsets, from the last to the first.
pub fn Half.offsets_of(self, choice: Choice) -> List<Int> {
  var offsets = List<Int>(), rest = choice
  while rest != 0 {
    offsets.push(Int(end_of(rest)) - 1)
    rest = @stems[2 * Int(rest >> 32) + 1]
  }

  offsets
}

// This is a counting sort. Each of the starts begins at its group's end, and moves down.
fn group_offsets(
  edit starts: [u64],
  edit entries: [u64],
  slice_bits: SliceBits,
  key_at: fn(Int) -> u64,
) {
  room = entries.size / 2
  starts.fill(0)
  for offset in 0..room { starts[slice_of(key_at(offset), slice_bits)] += 2 }
  for group in 1..starts.size { starts[group] += starts[group - 1] }

  for offset in 0..room {
    key = key_at(offset)
    edit start = starts[slice_of(key, slice_bits)]
    start -= 2
    entries[Int(start)] = key
    entries[Int(start) + 1] = u64(offset)
  }
}

// Stem 0 has no flips. Then come those with one flip, those with two, and so on.
fn grow_stems(edit stems: [u64], shape: Shape, key_at: fn(Int) -> u64) {
  stems[..2].fill(0)
  var count = 1, newest = 0
  for flips in 1..shape.flips {
    parents = newest
    newest = count
    room = shape.room_for(flips)
    end = if flips == 1 { min(shape.anchors * shape.spacing, room) } else { room }
    step = if flips == 1 { shape.spacing } else { 1 }
    for parent in parents..newest {
      for offset in Int(end_of(stems[2 * parent + 1]))..end by step {
        stems[2 * count] = stems[2 * parent] ^ key_at(offset)
        stems[2 * count + 1] = extended(parent, u64(offset))
        count += 1
      }
    }
  }

  if 2 * count != stems.size { panic("the stems were miscounted") }
}

// It takes two shifts, since one shift by 64 isn't allowed.
pub inline fn slice_of(key: u64, slice_bits: SliceBits) -> Int {
  Int((key >> 32) >> (32 - slice_bits))
}
