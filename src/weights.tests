import ./model { NarrowWidth }
import ./samples { drawn }

// The words start out dirty, as a workspace's do.
fn counted(polynomial: Polynomial, frame_size: FrameSize, workers: Int = 1) -> List<u64> {
  var words = List.filled(workers * words_needed(polynomial, frame_size), u64(77))
  count(polynomial, frame_size, edit words)
  copy words[..frame_size + 1]
}

// The plain version tries each mask on each bit.
fn plain_counts(polynomial: Polynomial, frame_size: FrameSize) -> List<u64> {
  size = 1 << polynomial.width
  var counts = List.filled(frame_size + 1, u64(0))
  for mask in 0..max(size, 8) {
    var weight = 0, remainder = 1
    for _ in 0..frame_size {
      weight += u64(mask & remainder).count_ones() % 2
      remainder *= 2
      if remainder >= size { remainder ^= size + Int(polynomial.taps) }
    }

    counts[weight] += 1
  }

  counts
}

test "every test of a Hamming code but the empty one has the same weight" {
  expect counted(Polynomial { width: 3, taps: 3 }, 7) == [1, 0, 0, 0, 7, 0, 0, 0]
}

test "it counts what the plain version does" (width: NarrowWidth, seed: u64, length: u8) {
  polynomial = drawn(width, seed)
  frame_size = width + 1 + length
  expect counted(polynomial, frame_size) == plain_counts(polynomial, frame_size)
}

test "so it does for messages that are about as short as the check, or shorter" (
  width: NarrowWidth,
  seed: u64,
) {
  polynomial = drawn(width, seed)
  frame_size = width + 1 + Int(seed % u64(width + 1))
  expect counted(polynomial, frame_size) == plain_counts(polynomial, frame_size)
}

test "the longest frame's sums stay in their lanes" {
  polynomial = each(Polynomial { width: 1, taps: 1 }, Polynomial { width: 4, taps: 0xF })
  frame_size = max_length + polynomial.width
  expect counted(polynomial, frame_size) == plain_counts(polynomial, frame_size)
}

test "several workers count what one does" {
  polynomial = drawn(max_quick_width + 1, 5)
  frame_size = each(polynomial.width + message_block_bits + 2, 100)
  counts = counted(polynomial, frame_size, workers: 3)
  expect counts.sum() == 1 << polynomial.width and counts == counted(polynomial, frame_size)
}
