// The keys are small and few slots are spare, so that keys repeat and lookups wrap around.
test "a lookup gives every value that was added under the key" (keys: List<u8>, spare: u8) {
  var table = List.filled(words_per_slot * (keys.size + spare + 1), u64(0))
  for i, key in keys { add(edit table, key, u64(i + 1)) }

  for wanted in 0..256 {
    var expected = List<u64>(), values = List<u64>()
    for i, key in keys {
      if key == wanted { expected.push(u64(i + 1)) }
    }

    each_match(table, u64(wanted), value => values.push(value))
    expect values.sorted() == expected
    expect greatest(table, u64(wanted)) == (expected.last() else 0)
  }
}
