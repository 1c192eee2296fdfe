// Slow, exact chances, straight from their definitions. It shares no code with the real ones.
import big { Integer }
import ./polynomial { Polynomial }
import ./rate { Rate }

pub data Fraction { top: Integer, bottom: Integer }

fn whole(number: Int) -> Integer { Integer.from_int(number) }

pub fn Fraction.zero() -> Fraction { Fraction { top: whole(0), bottom: whole(1) } }

pub fn Fraction.plus(self, other: Fraction) -> Fraction {
  top = @top.mul(other.bottom).add(other.top.mul(@bottom))
  Fraction { top, bottom: @bottom.mul(other.bottom) }
}

pub fn Fraction.times(self, top: Int, bottom: i128) -> Fraction {
  Fraction { top: @top.mul_int(top), bottom: @bottom.mul(Integer.from_i128(bottom)) }
}

pub fn Fraction.is_at_most(self, other: Fraction) -> Bool {
  @top.mul(other.bottom).compare(other.top.mul(@bottom)) <= 0
}

// Follows the chance of each change to the remainder, a bit of the frame at a time.
pub fn unnoticed(polynomial: Polynomial, length: Int, rate: Rate) -> Fraction {
  (flip, stay) = (rate.numerator, rate.denominator.sub(rate.numerator))
  (size, frame_size) = (1 << polynomial.width, length + polynomial.width)
  var chances = List.filled_by(size, r => whole(Int(r == 0))), change = 1
  for _ in 0..frame_size {
    chances = List.filled_by(size, r => chances[r].mul(stay).add(chances[r ^ change].mul(flip)))
    change *= 2
    if change >= size { change ^= size + Int(polynomial.taps) }
  }

  Fraction { top: chances[0].sub(stay.pow(frame_size)), bottom: rate.denominator.pow(frame_size) }
}

// Adds up the chance of each number of flips above `caught`.
pub fn more_flips(frame_size: Int, caught: Int, rate: Rate) -> Fraction {
  (flip, stay) = (rate.numerator, rate.denominator.sub(rate.numerator))
  var top = whole(0), ways = whole(1)
  for flips in 1..=frame_size {
    ways = ways.mul_int(frame_size - flips + 1).div_rounded(whole(flips), :floor) else panic("0")
    if flips > caught {
      top = top.add(ways.mul(flip.pow(flips)).mul(stay.pow(frame_size - flips)))
    }
  }

  Fraction { top, bottom: rate.denominator.pow(frame_size) }
}

pub fn drawn_rate(digits: u8, places: u8) -> Rate {
  text = if digits == 0 { "0.5" } else { "{digits}e-{3 + places % 16}" }
  Rate.parse(text) else panic("it's in range")
}
