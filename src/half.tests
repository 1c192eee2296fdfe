type Flips = Int where 1 <= it <= 5
type Room = Int where 0 <= it <= 10
type Few = Int where 1 <= it <= 4
type FewBits = Int where 0 <= it <= 4

fn sample_key(offset: Int) -> u64 { u64(offset + 1) *% 0x9e37_79b9_7f4a_7c15 }

// Tries every subset of the offsets, as a mask.
fn plain_halves(shape: Shape) -> List<Int> {
  var masks = List<Int>()
  for mask in 1..1 << shape.room {
    first = u64(mask).trailing_zeros()
    is_anchored = first % shape.spacing == 0 and first / shape.spacing < shape.anchors
    if u64(mask).count_ones() == shape.flips and (is_anchored or shape.flips == 1) {
      masks.push(mask)
    }
  }

  masks
}

test "each half is listed once, in its key's slice" (
  flips: Flips,
  room: Room,
  anchors: Few,
  spacing: Few,
  slice_bits: FewBits,
) {
  shape = Shape { flips, room, anchors, spacing }
  var words = List.filled(shape.words(slice_bits), u64.max_value())
  build(edit words, shape, slice_bits, sample_key)
  half = Half.view(words, shape, slice_bits)
  var masks = List<Int>()
  for slice in 0..1 << slice_bits {
    half.each_in(slice, (key, choice) => {
      var mask = 0, expected_key: u64 = 0
      for offset in half.offsets_of(choice) {
        mask += 1 << offset
        expected_key ^= sample_key(offset)
      }

      expect key == expected_key and slice_of(key, slice_bits) == slice
      masks.push(mask)
    })
  }

  expect masks.sorted() == plain_halves(shape)
  expect shape.count() == F64(masks.size) and shape.stem_count() == F64(half.stems.size / 2)
}
