type FewBits = Int where 1 <= it <= 5

test "each sum is listed once, in its slice" (bytes: [u8; 24], size: u8, group_bits: FewBits) {
  keys = bytes.first_items(size % 25).map(byte => u64(byte *% 157))
  var table = List.filled(words(keys.size, group_bits), u64.max_value())
  build(edit table, keys, 8, group_bits)
  groups = Groups.view(table, 8, group_bits)
  for slice in 0..groups.count() {
    var expected = List<u64>(), sums = List.filled(300, u64(0))
    for i, a in keys {
      for b in keys[..i] {
        if Int((a ^ b) >> (8 - group_bits)) == slice { expected.push(a ^ b) }
      }
    }

    count = try groups.list(slice, edit sums)
    expect sums[..count].sorted() == expected.sorted()
    expect count == 0 or groups.list(slice, edit sums[..count - 1]) is none
  }
}
