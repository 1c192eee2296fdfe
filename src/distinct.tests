test "each item is kept once, in the order that it first came" {
  expect Distinct.of([7, 2, 7, 7, 5, 2][..])
    is Distinct { items: [7, 2, 5], number_of: [0, 1, 0, 0, 2, 1] }
}
