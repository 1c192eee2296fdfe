import ./samples { ccitt, ethernet }

test "the polynomial itself goes unnoticed in a message of one bit" {
  example = Example.from_powers(ccitt, [0, 5, 12, 16])
  expect example.positions == [0, 4, 11, 16] and example.length == 1 and example.flips() == 4
}

test "an example starts at the frame's first bit" {
  expect Example.from_powers(ccitt, [7, 12, 19, 23]).positions == [0, 4, 11, 16]
}

test "flips that are far apart are checked at once" {
  expect Example.from_powers(ethernet, [0, (1 << 32) - 1]).length == 4_294_967_264
}

test "what isn't an example is refused" {
  expect Example.checked(ccitt, [0, 5, 12, 16]) is none  // These are in the mirror's order.
  expect Example.checked(ccitt, []) is none
  expect Example.checked(ccitt, [20, 20]) is none
  expect Example.checked(ccitt, [4, 0, 11, 16]) is none
  expect Example.checked(ccitt, [0, 4, 11, 16].map(position => position - 1)) is none
}
