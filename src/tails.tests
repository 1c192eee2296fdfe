import ./half { Half }

type Flips = Int where 2 <= it <= 5
type Few = Int where 1 <= it <= 9
type FewBits = Int where 0 <= it <= 4

test "it lists the halves that `half` does, however long the tails are" (
  flips: Flips,
  sizes: [Few; 3],
  slice_bits: FewBits,
  max_tails: u8,
) {
  [spare, anchors, spacing] = sizes
  shape = Shape { flips, room: flips + spare - 1, anchors, spacing }
  keys = List.filled_by(shape.room, offset => u64(offset + 1) *% 0x9e37_79b9_7f4a_7c15)
  var words = List.filled(shape.words(slice_bits), u64(0))
  half.build(edit words, shape, slice_bits, offset => keys[offset])

  split = Split.of(shape, slice_bits, max_tails)
  var table = List.filled(split.words(), u64.max_value())
  split.build(edit table, keys)
  for slice in 0..1 << slice_bits {
    var expected = List<u64>(), listed = List<u64>(), prefix = split.first_prefix()
    Half.view(words, shape, slice_bits).each_in(slice, (key, _) => expected.push(key))
    loop {
      split.each_half(table, keys, prefix, slice, key => listed.push(key))
      if not prefix.advance() { break }
    }

    expect listed.sorted() == expected.sorted()
  }
}
