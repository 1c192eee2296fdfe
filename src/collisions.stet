// Finds the words in a list that agree on some bits, through a table that those bits index.

// A word's slot is the `slot_bits` bits from `shift` up. Two words collide if they agree on all of
// `mask`, which covers the slot and may cover more.
pub data Bucket { shift: Shift, slot_bits: Shift, mask: u64 } where slot_bits >= 1

type Shift = Int where 0 <= it < 64

// Covers `bits` bits that end below bit `top`, with the lowest of them as the slot.
pub inline fn Bucket.below(top: Int, bits: Int, slot_bits: Int) -> Bucket {
  shift = top - bits
  Bucket { shift, slot_bits, mask: ((u64(1) << bits) - 1) << shift }
}

pub inline fn Bucket.slots(self) -> Size { 1 << @slot_bits }

// A slot is empty when its word belongs in another slot. So a table needn't be cleared between two
// lists that differ in the rest of the mask.
pub inline fn clear(edit table: [u64]) {
  table.fill(0)
  table[0] = u64.max_value()
}

// Calls visit once for each two words that collide, and leaves `words` in disorder.
//
// Each word displaces the one in its slot, and the displaced ones then meet the word that stayed
// and start again among themselves. Unlike a chain or a probe, that has no branch to mispredict.
pub inline fn each_pair<E>(
  edit words: [u64],
  edit table: [u64],
  bucket: Bucket,
  visit: fn(u64, u64) fails E,
) {
  Bucket { shift, mask, .. } = bucket
  last = u64(table.size - 1)
  var count = words.size
  while count > 1 {
    var displaced = 0
    for at in 0..count {
      word = words[at]
      before = replace(edit table[Int((word >> shift) & last)], word)
      words[displaced] = before
      displaced += Int((before ^ word) & mask == 0)
    }

    for word in words[..displaced] { visit(word, table[Int((word >> shift) & last)]) }
    for word in words[..displaced] { table[Int((word >> shift) & last)] = ~word }
    count = displaced
  }
}
