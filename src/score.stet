// A candidate's figures at an error rate: one for each length, and one for all of the traffic.
import big { Integer }
import ./bounds { Bounds }
import ./chance
import ./distinct { Distinct }
import ./figure { Figure }
import ./kind { Kind }
import ./polynomial { Polynomial }
import ./profile { Length }
import ./rate { Rate }
import ./traffic { Messages }
import ./weights { FrameSize }

// shares[i] is the total share of lengths.items[i]. `capacity` is how many words the whole memory
// cap holds.
pub type Conditions {
  pub readonly rate: Rate,
  pub readonly lengths: Distinct<Length>,
  shares: List<Integer>,
  capacity: Int,
}

pub fn Conditions.new(take rate: Rate, traffic: [Messages], capacity: Int) -> Conditions {
  lengths = Distinct.of(traffic.map(messages => messages.length))
  var shares = List.filled(lengths.items.size, Integer.from_int(0))
  for i, number in lengths.number_of { shares[number] = shares[number].add_int(traffic[i].share) }
  Conditions { rate, lengths, shares, capacity }
}

// A chance that wasn't worked out is at most its figure.
pub data Cell { figure: Figure, is_worked_out: Bool }

// `least` is what the total would be if the chances that weren't worked out were 0. It's none if
// that's all of them. There's a cell for each different length.
pub data Score { total: Cell, least: Figure?, cells: List<Cell> }

// Returns the size of the frame if its chance is to be worked out.
fn Conditions.workable(self, polynomial: Polynomial, length: Length) -> FrameSize? {
  if polynomial.width > weights.max_width or length > weights.max_length { return none }
  frame_size = length + polynomial.width
  if weights.words_needed(polynomial, frame_size) <= @capacity { frame_size } else { none }
}

// Returns the fewest words that the candidate can be scored with.
pub fn Conditions.words_needed(self, polynomial: Polynomial) -> Size {
  var most: Size = 0
  for length in @lengths.items {
    if @workable(polynomial, length) is some(frame_size) {
      most = max(most, weights.words_needed(polynomial, frame_size))
    }
  }

  most
}

pub fn Score.of(polynomial: Polynomial, kind: Kind, under: Conditions, edit words: [u64]) -> Score {
  var bits = likely_bits(kind, under)
  loop {
    if Score.within(bits, polynomial, kind, under, edit words) is some(score) { return score }
    bits *= 2
  }
}

// Returns enough bits for any chance but one that's extraordinarily close to a figure. Each flip
// that it takes to go unnoticed makes a chance smaller by the rate, and may multiply a rounding
// error by the length.
fn likely_bits(kind: Kind, under: Conditions) -> Size {
  rate_bits =
    under.rate.denominator.magnitude.bit_length() - under.rate.numerator.magnitude.bit_length() + 1
  var most = 0
  for length in under.lengths.items {
    flips = kind.at(length).at_best + 1
    most = max(most, flips * (rate_bits + u64(length).bit_width()))
  }

  most + 192
}

// Returns none if that's too few bits to settle each figure.
fn Score.within(
  bits: Size,
  polynomial: Polynomial,
  kind: Kind,
  under: Conditions,
  edit words: [u64],
) -> Score? {
  var cells = List<Cell>(), shares = Integer.from_int(0)
  var sum = Bounds.of_int(0, bits), worked_out = Bounds.of_int(0, bits)
  for i, length in under.lengths.items {
    workable = under.workable(polynomial, length)
    own = if workable is some(frame_size) {
      chance.unnoticed(polynomial, frame_size, under.rate, bits, edit words)
    } else {
      chance.too_many_flips(length + polynomial.width, kind.at(length).caught, under.rate, bits)
    }

    cells.push(Cell { figure: try Figure.of(own), is_worked_out: workable is not none })
    shares = shares.add(under.shares[i])
    weighted = own.scaled(under.shares[i])
    sum = sum.plus(weighted)
    if workable is not none { worked_out = worked_out.plus(weighted) }
  }

  var least: Figure? = none
  if cells.any(cell => cell.is_worked_out) { least = try Figure.of(worked_out.over(shares)) }
  is_worked_out = cells.all(cell => cell.is_worked_out)
  Score { total: Cell { figure: try Figure.of(sum.over(shares)), is_worked_out }, least, cells }
}
