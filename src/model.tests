// A slow, plain answer for narrow checks, which shares no code with the searches.
import ./polynomial { Polynomial }

// The model keeps a row for every remainder.
pub type NarrowWidth = Int where 1 <= it <= 12

// Maps each flip count to the shortest message in which it can go unnoticed, up to `longest`.
pub fn shortest_lengths(polynomial: Polynomial, longest: Int) -> Map<Int, Int> {
  size = 1 << polynomial.width
  divisor = size + Int(polynomial.taps)

  // Bit n of counts[r] says that some n flips, among the bits so far, change the check by r.
  var counts = List.filled(size, u64(0)), change = 1, shortest = Map<Int, Int>()
  counts[0] = 1
  for frame_size in 1..=longest + polynomial.width {
    counts = List.filled_by(size, r => counts[r] | (counts[r ^ change] <<% 1))
    for flips in 1..64 {
      if (counts[0] >> flips) & 1 == 1 and not shortest.has(flips) {
        shortest[flips] = frame_size - polynomial.width
      }
    }

    change *= 2
    if change >= size { change ^= divisor }
  }

  shortest
}

// Returns how many flips are always caught at this length.
pub fn caught(shortest: Map<Int, Int>, length: Int) -> Int {
  var flips = 1
  while not (shortest.get(flips) is some(from) and from <= length) { flips += 1 }
  flips - 1
}
