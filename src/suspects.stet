// Works out which batch of suspects the plain meeting would put some high halves in.
//
// That goes by how many high halves before them pass the slice's filter. Under a large cap the
// filter has gigabytes, so it's built a piece at a time. A hash spreads the halves evenly over the
// pieces, and the first one nearly always leaves no doubt about the batches. The rest are only
// counted while a half could be near the end of its batch.
import ./half { slice_of }
import ./meeting { Round, mask_in_filter }
import ./polynomial { Polynomial }
import ./quick { Unsuited }
import ./tails { Split, Prefix }
import ./workspace { Workspace }

// This holds any filter that the default cap allows.
const usual_first_piece = 1 << 20

// Each piece takes a pass over the halves, so later ones grow, up to this fraction of the filter.
const pieces_per_filter = 16

// This many tails still fit in a core's own cache.
const max_tails = 1 << 17

// A count is trusted to be within this many standard deviations of what its pieces suggest.
const deviations = 20.0

// Takes the offsets of some high halves in the slice, in the order that the meeting lists them.
pub fn batches(
  polynomial: Polynomial,
  round: Round,
  slice: Int,
  highs: [List<Int>],
  edit workspace: Workspace,
  first_piece: Size = usual_first_piece,
) -> List<Int> {
  var counts = List.filled(highs.size, 0), seen = 0
  loop {
    wanted = max(min(seen, round.filter_words / pieces_per_filter), first_piece)
    piece = Piece { round, slice, first: seen, size: min(wanted, round.filter_words - seen) }
    for i, count in piece.count_suspects(polynomial, highs, edit workspace) { counts[i] += count }
    seen += piece.size

    settled = counts.filter_map(count => batch_of(count, seen, round))
    if settled.size == highs.size { return settled }
  }
}

// Takes a half's count of earlier suspects in the first `seen` words of the filter. Returns none if
// the other words leave its batch in doubt, which they can't once there are none.
fn batch_of(count: Int, seen: Size, round: Round) -> Int? {
  rest = F64(round.filter_words - seen) / F64(seen)
  likely = F64(count) * (1.0 + rest)

  // The added square keeps a small count from being trusted.
  doubt = deviations * ((F64(count) + deviations * deviations) * rest * (1.0 + rest)).sqrt()
  batch = (max(likely - doubt, F64(count)) / F64(round.max_suspects)).floor()
  if likely + doubt < (batch + 1.0) * F64(round.max_suspects) { batch.to_int() } else { none }
}

// Some of the words in a slice's filter.
data Piece { round: Round, slice: Int, first: Size, size: Size }

// Returns how many suspects come before each of the high halves, among those that the piece
// decides.
fn Piece.count_suspects(
  self,
  polynomial: Polynomial,
  highs: [List<Int>],
  edit workspace: Workspace,
) -> List<Int> {
  most = min(@round.filter_words / 8, max_tails)
  low = Split.of(@round.low(), @round.slice_bits, most)
  high = Split.of(@round.high(), @round.slice_bits, most)
  table_at = @round.reach + 1
  filter_at = table_at + max(low.words(), high.words())
  if filter_at + @size > workspace.capacity() { fail Unsuited {} }

  workspace.lend(filter_at + @size, (edit words) => {
    meeting.list_keys(polynomial, edit words[..table_at])
    @fill(low, words[..table_at], edit words[table_at..filter_at], edit words[filter_at..])

    // A high half's offsets count down from the round's reach.
    words[..table_at].reverse()
    @count_before(
      highs,
      high,
      words[..table_at],
      edit words[table_at..filter_at],
      words[filter_at..],
    )
  })
}

simd fn Piece.fill(self, low: Split, keys: [u64], edit table: [u64], edit filter: [u64]) {
  low.build(edit table, keys)
  filter.fill(0)
  var prefix = low.first_prefix()
  @each_half_until([], low, keys, table, edit prefix, key => {
    (word, bits) = @place(key)
    filter[word] |= bits
  })
}

simd fn Piece.count_before(
  self,
  highs: [List<Int>],
  high: Split,
  keys: [u64],
  edit table: [u64],
  filter: [u64],
) -> List<Int> {
  high.build(edit table, keys)
  var prefix = high.first_prefix(), suspects = 0, counts = List<Int>()
  for offsets in highs {
    @each_half_until(offsets, high, keys, table, edit prefix, key => {
      suspects += Int(@passes(filter, key))
    })

    if not offsets.starts_with(prefix.offsets) { panic("a set's high half isn't in its round") }
    counts.push(suspects + @count_in_prefix(offsets, prefix, keys[..high.shape.room], filter))
  }

  counts
}

// Calls visit with the key of each half in the piece, and moves the prefix on until it's the one
// that `end` begins with, or the last. Keys are gathered first, so that the filter's cache misses
// overlap.
inline fn Piece.each_half_until(
  self,
  end: [Int],
  split: Split,
  keys: [u64],
  table: [u64],
  edit prefix: Prefix,
  visit: fn(u64),
) {
  var gathered = [u64(0); 128], count = 0
  while not end.starts_with(prefix.offsets) {
    split.each_half(table, keys, prefix, @slice, key => {
      gathered[count] = key
      count += Int(@has(key))
      if count == gathered.size {
        for own in gathered { visit(own) }
        count = 0
      }
    })

    if not prefix.advance() { break }
  }

  for own in gathered[..count] { visit(own) }
}

// The tails aren't in the meeting's order, so this steps through a half's own prefix without them.
// The meeting takes a last flip from the highest offset down.
fn Piece.count_in_prefix(self, offsets: [Int], prefix: Prefix, keys: [u64], filter: [u64]) -> Int {
  var longer = prefix.extended(offsets.size - 1), suspects = 0
  loop {
    is_own = offsets.starts_with(longer.offsets)
    key = longer.key(keys)
    for last in keys[if is_own { offsets[offsets.size - 1] + 1 } else { longer.end() }..] {
      if slice_of(key ^ last, @round.slice_bits) == @slice and @has(key ^ last) {
        suspects += Int(@passes(filter, key ^ last))
      }
    }

    if is_own { return suspects }
    if not longer.advance() { panic("a set's high half isn't in its round") }
  }
}

// Returns a word, counted from the piece's first, and two bits in it.
inline fn Piece.place(self, key: u64) -> (Int, u64) {
  (word, bits) = mask_in_filter(key, @round.filter_words)
  (word - @first, bits)
}

inline fn Piece.has(self, key: u64) -> Bool { u64.wrap(@place(key).0) < u64(@size) }

inline fn Piece.passes(self, filter: [u64], key: u64) -> Bool {
  (word, bits) = @place(key)
  filter[word] & bits == bits
}
