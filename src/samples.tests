// Polynomials for the tests.
import ./polynomial { Polynomial, Width }

pub const ccitt = Polynomial { width: 16, taps: 0x1021 }
pub const ethernet = Polynomial { width: 32, taps: 0x04C1_1DB7 }
pub const jones = Polynomial { width: 64, taps: 0xAD93_D235_94C9_3659 }

// Makes a dense polynomial from a generated number, which is usually a small one.
pub fn drawn(width: Width, seed: u64) -> Polynomial {
  Polynomial { width, taps: ((seed *% 0x9e37_79b9_7f4a_7c15) >> (64 - width)) | 1 }
}
