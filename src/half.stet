// One half of a set of flips, seen from its own end of the frame. A flip is an offset from that
// end. Each offset has a key, and the key of several flips is the exclusive or of theirs.
//
// There are far too many halves to store, so they're listed a slice at a time, where a slice has
// the halves whose keys start with the same bits. What's stored is each stem, which is a half
// without its last flip. A stem's key decides how its last flip's key has to start, so with the
// offsets grouped that way, no time goes on halves from other slices.

const stem_bytes = 16
const offset_bytes = 12
const group_bytes = 4

// Offsets and stems are numbered by u32s.
pub const max_count = (1 << 32) - 1

// There are 2^bits slices.
pub type SliceBits = Int where 0 <= it <= 31

// A half has `flips` rising offsets, all below `room`. The first of them is one of the anchors,
// which are 0, spacing, 2 * spacing and so on. A half of just one flip may be at any offset.
pub data Shape { flips: Int, room: Size, anchors: Size, spacing: Size }
  where flips >= 1, room <= max_count, spacing >= 1

// Returns the number of halves. It's an estimate once it's over 2^53.
pub fn Shape.count(self) -> F64 {
  if @flips == 1 { F64(@room) } else { @beginnings(@flips) }
}

pub fn Shape.stem_count(self) -> F64 {
  var count = 1.0
  for flips in 1..@flips { count += @beginnings(flips) }
  count
}

// Returns the size of a Half of this shape.
pub fn Shape.bytes(self, slice_bits: SliceBits) -> F64 {
  F64(stem_bytes) * @stem_count()
    + F64(offset_bytes * @room + group_bytes * ((1 << slice_bits) + 1))
}

// Returns where a half's first few flips have to end, to leave room for the rest.
fn Shape.room_for(self, flips: Int) -> Int { @room - (@flips - flips) }

// Returns how many ways there are to choose a half's first few flips.
fn Shape.beginnings(self, flips: Int) -> F64 {
  var count = 0.0
  for anchor in 0..@anchors {
    count += choose(@room_for(flips) - anchor * @spacing - 1, flips - 1)
  }

  count
}

fn choose(n: Int, k: Int) -> F64 {
  if n < k { return 0.0 }
  var ways = 1.0
  for i in 1..=k { ways = ways * F64(n - k + i) / F64(i) }
  ways
}

// `free` is the offset after the stem's last flip, and `parent` is the stem without that flip.
// Stem 0 has no flips.
type Stem { key: u64, free: u32, parent: u32 }

// Names one half, by its stem and its last flip.
pub data Choice { stem: u32, last: u32 }

// The stems from `first_full` on lack just one flip. Group g is starts[g]..starts[g + 1] of `keys`
// and `offsets`, with the highest offset first.
pub type Half {
  stems: List<Stem>,
  first_full: Size,
  slice_bits: SliceBits,
  starts: List<u32>,
  keys: List<u64>,
  offsets: List<u32>,
}

pub fn Half.new(shape: Shape, slice_bits: SliceBits, key_at: fn(Int) -> u64) -> Half {
  // This is a counting sort. Each entry of `starts` begins at its group's end, and moves down.
  var starts = List.filled((1 << slice_bits) + 1, u32(0))
  for offset in 0..shape.room { starts[slice_of(key_at(offset), slice_bits)] += 1 }
  for group in 1..starts.size { starts[group] += starts[group - 1] }

  var keys = List.filled(shape.room, u64(0)), offsets = List.filled(shape.room, u32(0))
  for offset in 0..shape.room {
    key = key_at(offset)
    edit at = starts[slice_of(key, slice_bits)]
    at -= 1
    keys[at] = key
    offsets[at] = u32(offset)
  }

  (stems, first_full) = grow_stems(shape, key_at)
  Half { stems, first_full, slice_bits, starts, keys, offsets }
}

// Calls visit with the key of each half in the slice.
pub inline fn Half.each_in(self, slice: Int, visit: fn(u64, Choice)) {
  for number in @first_full..@stems.size {
    stem = @stems[number]
    group = slice_of(stem.key, @slice_bits) ^ slice
    keys = @keys[@starts[group]..@starts[group + 1]]
    offsets = @offsets[@starts[group]..@starts[group + 1]]
    for i, last in offsets {
      if last < stem.free { break }
      visit(stem.key ^ keys[i], Choice { stem: u32(number), last })
    }
  }
}

// Returns the half's offsets, from the last to the first.
pub fn Half.offsets_of(self, choice: Choice) -> List<Int> {
  var offsets: List<Int> = [choice.last], number = choice.stem
  while number != 0 {
    offsets.push(Int(@stems[number].free) - 1)
    number = @stems[number].parent
  }

  offsets
}

// Returns the stems, with the shorter ones first, and the number of the first that's full.
fn grow_stems(shape: Shape, key_at: fn(Int) -> u64) -> (List<Stem>, Size) {
  var stems = List<Stem>(), newest = 0
  stems.reserve(shape.stem_count().to_int(1, max_count) else panic("too many stems were planned"))
  stems.push(Stem { key: 0, free: 0, parent: 0 })

  for flips in 1..shape.flips {
    parents = newest
    newest = stems.size
    room = shape.room_for(flips)
    (end, step) = if flips == 1 {
      (min(shape.anchors * shape.spacing, room), shape.spacing)
    } else {
      (room, 1)
    }

    for parent in parents..newest {
      stem = stems[parent]
      for offset in Int(stem.free)..end by step {
        stems.push(Stem {
          key: stem.key ^ key_at(offset),
          free: u32(offset + 1),
          parent: u32(parent),
        })
      }
    }
  }

  (stems, newest)
}

// It takes two shifts, since one shift by 64 isn't allowed.
inline fn slice_of(key: u64, slice_bits: SliceBits) -> Int { Int((key >> 32) >> (32 - slice_bits)) }
