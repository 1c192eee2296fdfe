import ./polynomial { Width }
import ./samples { ccitt, drawn, ethernet }

// The catalog's check value for CRC-16/XMODEM.
test "the register computes a real CRC" {
  var register: u64 = 0
  for byte in concat(["123456789", [0, 0]]) {
    for bit in reverse 0..8 { register = times_x(ccitt, register) ^ u64((byte >> bit) & 1) }
  }

  expect register == 0x31C3
}

test "the first power that's reduced is the polynomial's own taps" (width: Width, seed: u64) {
  polynomial = drawn(width, seed)
  expect power_of_x(polynomial, width) == polynomial.taps
}

test "powers repeat at the published periods" {
  expect power_of_x(ccitt, 32_767) == 1
  expect power_of_x(ethernet, (1 << 32) - 1) == 1
}

test "a tick can be undone" (width: Width, seed: u64, exponent: u16) {
  polynomial = drawn(width, seed)
  expect over_x(polynomial, power_of_x(polynomial, Int(exponent) + 1))
    == power_of_x(polynomial, exponent)
}

test "a shift is that many ticks" (width: Width, seed: u64, start: u8, exponent: u16) {
  polynomial = drawn(width, seed)
  remainder = power_of_x(polynomial, start)
  var register = remainder
  for _ in 0..exponent % 1000 { register = times_x(polynomial, register) }
  expect shifted(polynomial, remainder, exponent % 1000) == register
}
