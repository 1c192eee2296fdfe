fn ten_to(power: Int) -> Integer { Integer.from_int(10).pow(power) }

// Returns the figure for digits / 10^places.
fn printed(digits: Int, places: Int, bits: Size = 5000) -> Text? {
  Figure.of(Bounds.of_ratio(Integer.from_int(digits), ten_to(places), bits))?.text()
}

test "a chance is rounded up to three digits" {
  expect printed(519_000_001, 17) == "5.20e-9"
  expect printed(519_999_999_999_999_999, 26) == "5.20e-9"
  expect printed(1005, 22) == "1.01e-19"
  expect printed(9989, 1204) == "9.99e-1201"
  expect printed(9991, 1204) == "1.00e-1200"
}

test "a chance that equals a figure gets the next, whether or not its bounds are exact" {
  expect printed(5, 1) == "5.01e-1" and printed(1, 2) == "1.01e-2" and printed(999, 5) == "1.00e-2"
}

test "no figure is above 1" { expect printed(each(9991, 9999, 10_000), 4) == "1.00e0" }

test "bounds that are too far apart give no figure" {
  expect printed(1234, 10, bits: each(0, 10, 24)) is none
  expect printed(1234, 10, bits: 40) == "1.24e-7"
}

test "a chance just under a figure gets that one, and levels rise with figures" (
  a: Figure,
  b: Figure,
) {
  places = Int(a.places % 1200) + 1
  expect printed(Int(a.digits) * 1000 - 1, places + 5) == Figure { ..a, places: u16(places) }.text()
  expect (a.level() < b.level()) == ((b.places, a.digits) < (a.places, b.digits)) and a.level() > 0
}
