import ./chance_model { Fraction, drawn_rate }
import ./samples { ccitt, drawn, jones }
import ./survey { survey }
import ./traffic { Share }
import ./workspace { Workspace }

const default_capacity = (64 << 20) / workspace.word_bytes

fn conditions(rate: Str, lengths: Str, capacity: Int = default_capacity) -> Conditions {
  Conditions.new(
    Rate.parse(rate) else panic("that's no rate"),
    lengths.split(',').list().map(text => Messages.parse(text)),
    capacity,
  )
}

fn kind_of(polynomial: Polynomial, under: Conditions) -> Kind {
  lengths = under.lengths.items.sorted()
  var room = Workspace.new(10_000)
  Kind.of(survey(polynomial, lengths[lengths.size - 1], edit room), lengths)
}

fn scored(polynomial: Polynomial, under: Conditions) -> Score {
  var words = List.filled(under.words_needed(polynomial), u64(0))
  Score.of(polynomial, kind_of(polynomial, under), under, edit words)
}

fn figures(score: Score) -> Text { score.cells.map(cell => cell.figure.text()).join(" ") }

// The figure isn't below the chance, and the one before it is, or is within a part in a billion.
fn expect_rounded_up(figure: Figure, exact: Fraction) {
  bottom = Integer.from_int(10).pow(figure.places + 3)
  before = if figure.digits == 100 { 999 } else { 10 * (figure.digits - 1) }
  expect exact.is_at_most(Fraction { top: Integer.from_int(10 * figure.digits), bottom })
  expect Fraction { top: Integer.from_int(before), bottom }.times(999_999_999, 1_000_000_000)
    .is_at_most(exact)
}

type TinyWidth = Int where 1 <= it <= 5
type Short = Int where 1 <= it <= 40

test "each figure is the model's chance, rounded up" (
  width: TinyWidth,
  seed: u64,
  different: [(Short, Share); 3],
  repeated_share: Share,
  rate: (u8, u8),
  capacity: u8,
) {
  polynomial = drawn(width, seed)
  var sent = copy different[..]
  sent.push((different[Int(seed % 3)].0, repeated_share))
  under = Conditions.new(
    drawn_rate(rate.0, rate.1),
    sent.map(((length, share)) => Messages { length, share }),
    capacity % 64,
  )
  score = scored(polynomial, under)
  shares = sent.sum(((_, share)) => i128(share))
  var total = Fraction.zero(), least = Fraction.zero()
  for i, (length, share) in sent {
    caught = kind_of(polynomial, under).at(length).caught
    truth = chance_model.unnoticed(polynomial, length, under.rate)
    bound = chance_model.more_flips(length + width, caught, under.rate)
    cell = score.cells[under.lengths.number_of[i]]
    shown = if cell.is_worked_out { truth } else { bound }
    expect truth.is_at_most(bound)
    expect_rounded_up(cell.figure, shown)
    total = total.plus(shown.times(share, shares))
    if cell.is_worked_out { least = least.plus(truth.times(share, shares)) }
  }

  expect_rounded_up(score.total.figure, total)
  expect score.total.is_worked_out == score.cells.all(cell => cell.is_worked_out)
  if score.least is some(figure) {
    expect_rounded_up(figure, least)
  } else {
    expect least.top.is_zero()
  }
}

test "the default cap is enough for anything within the limits, and none is for more" {
  widest = drawn(32, 1)
  expect conditions("0.1", "1").workable(widest, 1 << 20) is not none
  expect conditions("0.1", "1", 1 << 50).workable(widest, (1 << 20) + 1) is none
  expect conditions("0.1", "1", 1 << 50).workable(drawn(33, 1), 1) is none
}

test "a cap is only too small for the lengths whose tables don't fit" {
  capacity = weights.words_needed(ccitt, 80)
  score = scored(ccitt, conditions("0.01", "64,65,63", capacity))
  expect score.cells.map(cell => cell.is_worked_out) == [true, false, true]
}

// These are 49 counts and 128 words of rows, though the listing only uses the counts.
test "a short message is charged for rows, as a longer one is" {
  (capacity, is_worked_out) = each((176, false), (177, true))
  expect scored(drawn(32, 1), conditions("1e-6", "2B", capacity)).total.is_worked_out
    == is_worked_out
}

test "a chance may be far below the least float" {
  // Only flipping all 65 bits goes unnoticed.
  all_ones = Polynomial { width: 64, taps: u64.max_value() }
  expect figures(scored(all_ones, conditions("1e-18", "1"))) == "1.01e-1170"
}

test "the longest messages are bounded too" {
  // There are 1.15 flips on average, and 1 - (1 + 1.15) / e^1.15 is 0.3203.
  parity = Polynomial { width: 1, taps: 1 }
  expect figures(scored(parity, conditions("1e-18", "{profile.max_length}"))) == "3.21e-1"
  expect figures(scored(jones, conditions("0.5", "{profile.max_length},1000"))) == "1.00e0 1.00e0"
}

// The chance is the rate squared, and this rate's first 100 digits are those of the square root of
// 0.01 * (1 - 2^47 / (2^127 - 1)), which is where the figure changes.
test "a chance that's extraordinarily close to a change of figure takes more bits" {
  (prime, scale) = (Integer.from_i128(i128.max_value()), Integer.from_int(10).pow(200))
  square = prime.sub_int(1 << 47).mul(scale).div_rounded(prime, :floor) else panic("it's not 0")
  (nudge, figure) = each((0, "1.00e-2"), (1, "1.01e-2"))
  under = conditions("{square.magnitude.sqrt().to_integer().add_int(nudge)}e-101", "1")
  parity = Polynomial { width: 1, taps: 1 }
  kind = kind_of(parity, under)
  var words = List.filled(under.words_needed(parity), u64(0))
  expect Score.within(likely_bits(kind, under), parity, kind, under, edit words) is none
  expect figures(scored(parity, under)) == figure
}

// At this rate, the chances close in on 1/8 from both sides as messages get longer.
test "a lower chance never gets a higher figure, however close they are to one" {
  under = conditions("0.4", "{each(1..150)}")
  found = [u64(1), 3, 5, 7].map(taps => {
    polynomial = Polynomial { width: 3, taps }
    truth = chance_model.unnoticed(polynomial, under.lengths.items[0], under.rate)
    (truth, scored(polynomial, under).total.figure.level())
  })

  expect found.all(a => found.all(b => not a.0.is_at_most(b.0) or a.1 <= b.1))
}
