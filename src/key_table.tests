fn numbers_of(table: KeyTable, key: u64) -> List<Int> {
  var numbers = List<Int>()
  table.each_match(key, number => numbers.push(number))
  numbers.sorted()
}

// The keys are small and the slots are few, so that keys repeat and share chains.
test "a lookup gives every place where the key was added" (keys: List<u8>, slots: u8) {
  var table = KeyTable.new(keys.size, Int(slots) + 1)
  for key in keys { table.add(key) }
  expect table.is_full()

  for wanted in 0..256 {
    var expected = List<Int>()
    for number, key in keys {
      if key == wanted { expected.push(number) }
    }

    expect numbers_of(table, u64(wanted)) == expected
  }
}

test "a cleared table starts again" {
  var table = KeyTable.new(1, 1)
  table.add(7)
  table.clear()
  table.add(8)
  expect numbers_of(table, 7).is_empty() and numbers_of(table, 8) == [0]
}
