// Lists the sums of two keys, a slice at a time. A slice has the sums that start with the same
// bits, so with the keys grouped by those bits, it only takes the pairs from matching groups.

// Lists of keys are read and written a vector at a time, so they need this many words to spare.
pub const row = 8

// Group g has the keys from starts[g] to starts[g + 1], which are those with g above `shift`.
pub type Groups { starts: [u64], keys: [u64], shift: Int where 0 <= it < 64 }

// Returns how many words the groups take.
pub fn words(keys: Size, group_bits: Int) -> Size { (1 << group_bits) + 1 + keys + row }

// Fills in `table` by a counting sort, for `Groups.view` to read. The keys have `width` bits.
pub inline fn build(edit table: [u64], keys: [u64], width: Int, group_bits: Int) {
  shift = width - group_bits
  groups = 1 << group_bits
  table[..groups + 1].fill(0)
  for key in keys { table[Int(key >> shift)] += 1 }
  for group in 0..groups { table[group + 1] += table[group] }
  for key in keys {
    table[Int(key >> shift)] -= 1
    table[groups + 1 + Int(table[Int(key >> shift)])] = key
  }
}

pub inline fn Groups.view(table: [u64], width: Int, group_bits: Int) -> Groups {
  from table

  end = (1 << group_bits) + 1
  Groups { starts: table[..end], keys: table[end..], shift: width - group_bits }
}

pub inline fn Groups.count(self) -> Size { @starts.size - 1 }

pub inline fn Groups.group(self, number: Int) -> [u64] {
  @keys[Int(@starts[number])..Int(@starts[number + 1])]
}

// It reads whole rows, so it may also find a key in the padding after the last group.
pub inline fn Groups.may_have(self, key: u64) -> Bool {
  number = Int(key >> @shift)
  var at = Int(@starts[number]), matches = 0
  loop {
    lanes = @keys[at..at + row]
    for k in 0..row { matches |= Int(lanes[k] == key) << k }
    at += row
    if at >= Int(@starts[number + 1]) { return matches != 0 }
  }
}

// Writes the slice's sums, and returns how many there are, or none if they don't fit.
pub simd fn Groups.list(self, slice: Int, edit sums: [u64]) -> Size? {
  var count = 0
  if slice == 0 {
    for number in 0..@count() {
      end = Int(@starts[number + 1])
      for at in Int(@starts[number])..end - 1 {
        count = try @add_sums(@keys[at..at + 1], at + 1, end, edit sums, count)
      }
    }

    return count
  }

  // Of two matching groups, the first has 0 in the slice's top bit.
  top_and_above = -(1 << (u64(slice).bit_width() - 1))
  for match_number in 0..@count() / 2 {
    first = match_number + (match_number & top_and_above)
    second = first ^ slice
    count =
      try @add_sums(@group(first), Int(@starts[second]), Int(@starts[second + 1]), edit sums, count)
  }

  count
}

// Writes the slice's sums of `other` and one key, after those that are listed already.
pub inline fn Groups.list_with(
  self,
  other: u64,
  slice: Int,
  edit sums: [u64],
  listed: Size,
) -> Size? {
  number = Int(other >> @shift) ^ slice
  @add_sums([other], Int(@starts[number]), Int(@starts[number + 1]), edit sums, listed)
}

// Adds each of `others` to each key from `start` to `end`. It always writes a whole row, and what's
// left over is written over by the next.
inline fn Groups.add_sums(
  self,
  others: [u64],
  start: Int,
  end: Int,
  edit sums: [u64],
  listed: Size,
) -> Size? {
  if listed + others.size * (end - start) + row > sums.size { return none }

  var count = listed
  for at in start..end by row {
    source = @keys[at..at + row]
    var lanes = [u64(0); row]
    for k in 0..row { lanes[k] = source[k] }
    for other in others {
      edit target = sums[count..count + row]
      for k in 0..row { target[k] = lanes[k] ^ other }
      count += min(end - at, row)
    }
  }

  count
}
