type FewBits = Int where 1 <= it <= 4

// The words are small, so that most of them collide and many are equal.
test "each two words that collide are visited once" (bytes: [u8; 20], bits: FewBits, size: u8) {
  bucket = Bucket.below(7, bits + 2, bits)
  var table = List.filled(bucket.slots(), u64(7))
  clear(edit table)

  // The lists share the table, and differ in the two bits above the slot.
  for list in 0..u64(4) {
    var words = bytes.first_items(size % 21).map(byte => u64(byte & 0x9f) | (list << 5))
    var expected = List<(u64, u64)>(), visited = List<(u64, u64)>()
    for i, a in words {
      for b in words[..i] {
        if (a ^ b) & bucket.mask == 0 { expected.push((min(a, b), max(a, b))) }
      }
    }

    each_pair(edit words, edit table, bucket, (a, b) => visited.push((min(a, b), max(a, b))))
    expect visited.sorted() == expected.sorted()
  }
}

test "it finishes even if the words all collide" {
  var words = List.filled(200, u64(5)), table = List.filled(4, u64(0)), visits = 0
  clear(edit table)
  each_pair(edit words, edit table, Bucket.below(8, 2, 2), (_, _) => { visits += 1 })
  expect visits == 200 * 199 / 2
}
