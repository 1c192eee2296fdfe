// Lists the halves in one slice, without the table of stems that `half` needs.
//
// A half is split into a *prefix*, which is its first few flips, and a *tail*, which is the rest.
// Only the tails are stored. They're grouped by slice, so no time goes on halves from other slices.
import ./half { Shape, SliceBits, slice_of }

// Steps through the first few flips of a shape's halves, in the order that `half` lists them.
pub type Prefix { shape: Shape, pub readonly offsets: List<Int> }

fn Prefix.first(shape: Shape, flips: Int) -> Prefix {
  Prefix { shape, offsets: List.filled_by(flips, i => i) }
}

// Returns the first prefix of this many flips that begins with this one.
pub fn Prefix.extended(self, flips: Int) -> Prefix {
  Prefix {
    shape: @shape,
    offsets: @offsets + List.filled_by(flips - @offsets.size, i => @end() + i),
  }
}

pub inline fn Prefix.end(self) -> Int { @offsets[@offsets.size - 1] + 1 }

pub inline fn Prefix.key(self, keys: [u64]) -> u64 {
  var key: u64 = 0
  for offset in @offsets { key ^= keys[offset] }
  key
}

// Returns false after the last prefix.
pub inline fn Prefix.advance(edit self) -> Bool {
  for i in reverse 0..@offsets.size {
    next = @offsets[i] + (if i == 0 { @shape.spacing } else { 1 })
    if next < @shape.room_for(i + 1) and (i > 0 or next < @shape.anchors * @shape.spacing) {
      for j in i..@offsets.size { @offsets[j] = next + j - i }
      return true
    }
  }

  false
}

// The halves of `shape` end in one of `tails`. Their table has where each slice's group starts, and
// then two words for each tail: its key and its first offset. The highest offsets come first.
pub type Split { pub readonly shape: Shape, tails: Shape, slice_bits: SliceBits }

// Longer tails leave fewer prefixes to step through. Those of one flip are taken however many there
// are.
pub fn Split.of(shape: Shape, slice_bits: SliceBits, max_tails: Size) -> Split {
  require shape.flips >= 2

  var tails = Shape { flips: 1, room: shape.room, anchors: shape.room, spacing: 1 }
  while tails.flips + 1 < shape.flips
      and Shape { ..tails, flips: tails.flips + 1 }.count() <= F64(max_tails) {
    tails.flips += 1
  }

  Split { shape, tails, slice_bits }
}

fn Split.entries_at(self) -> Size { (1 << @slice_bits) + 1 }

pub fn Split.words(self) -> Size {
  @entries_at() + 2 * (@tails.count().to_int() else panic("too many tails were planned"))
}

// This is a counting sort. Each of the starts begins at its group's end, and moves down.
pub fn Split.build(self, edit table: [u64], keys: [u64]) {
  table[..@entries_at()].fill(0)
  table[0] = u64(@entries_at())
  @each_tail(keys, (key, _) => { table[slice_of(key, @slice_bits)] += 2 })
  for group in 1..@entries_at() { table[group] += table[group - 1] }

  @each_tail(keys, (key, first) => {
    group = slice_of(key, @slice_bits)
    table[group] -= 2
    at = Int(table[group])
    (table[at], table[at + 1]) = (key, u64(first))
  })
}

inline fn Split.each_tail(self, keys: [u64], visit: fn(u64, Int)) {
  var tail = Prefix.first(@tails, @tails.flips)
  loop {
    visit(tail.key(keys), tail.offsets[0])
    if not tail.advance() { return }
  }
}

pub fn Split.first_prefix(self) -> Prefix { Prefix.first(@shape, @shape.flips - @tails.flips) }

// Calls visit with the key of each half in the slice that begins with the prefix.
pub inline fn Split.each_half(
  self,
  table: [u64],
  keys: [u64],
  prefix: Prefix,
  slice: Int,
  visit: fn(u64),
) {
  (key, free) = (prefix.key(keys), u64(prefix.end()))
  group = slice_of(key, @slice_bits) ^ slice
  entries = table[Int(table[group])..Int(table[group + 1])]
  for at in 0..entries.size - 1 by 2 {
    if entries[at + 1] < free { break }
    visit(key ^ entries[at])
  }
}
