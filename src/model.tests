// A slow, plain answer for narrow checks, which shares no code with the searches.
import ./polynomial { Polynomial }

// The model keeps a row for every remainder.
pub type NarrowWidth = Int where 1 <= it <= 12

// Maps each flip count to the shortest message in which it can go unnoticed, up to `longest`.
pub fn shortest_lengths(polynomial: Polynomial, longest: Int) -> Map<Int, Int> {
  size = 1 << polynomial.width
  divisor = size + Int(polynomial.taps)

  // Bit n of counts[r] says that some n flips, among the bits so far, change the check by r.
  var counts = List.filled(size, u64(0)), change = 1, shortest = Map<Int, Int>()
  counts[0] = 1
  for frame_size in 1..=longest + polynomial.width {
    counts = List.filled_by(size, r => counts[r] | (counts[r ^ change] <<% 1))
    for flips in 1..64 {
      if (counts[0] >> flips) & 1 == 1 and not shortest.has(flips) {
        shortest[flips] = frame_size - polynomial.width
      }
    }

    change *= 2
    if change >= size { change ^= divisor }
  }

  shortest
}

// Returns how many flips are always caught at this length.
pub fn caught(shortest: Map<Int, Int>, length: Int) -> Int {
  var flips = 1
  while not (shortest.get(flips) is some(from) and from <= length) { flips += 1 }
  flips - 1
}

// Returns the powers of each set of flips that goes unnoticed, from 0 to exactly `span`, in order.
// It tries every multiple of the polynomial, so the span has to be short.
pub fn sets_of_span(polynomial: Polynomial, flips: Int, span: Int) -> List<List<Int>> {
  divisor = (u64(1) << polynomial.width) | polynomial.taps
  degree = span - polynomial.width
  var sets = List<List<Int>>()
  for factor in 1 << degree..2 << degree {
    var multiple: u64 = 0
    for bit in 0..=degree {
      if (factor >> bit) & 1 == 1 { multiple ^= divisor << bit }
    }

    if multiple & 1 == 1 and multiple.count_ones() == flips {
      sets.push(List.filled_by(span + 1, i => i).filter(power => (multiple >> power) & 1 == 1))
    }
  }

  sets.sorted()
}
