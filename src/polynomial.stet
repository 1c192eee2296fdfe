// A check polynomial, and the ways that people write one.

pub const max_width = 64

// The number of check bits, which is the polynomial's degree.
pub type Width = Int where 1 <= it <= max_width

// Bit i of taps is the term x^i. The top term, x^width, is left out. The term 1 is always there,
// since without it the last check bit would always be 0.
pub data Polynomial { width: Width, taps: u64 } where taps & 1 == 1, taps >> (width - 1) <= 1

pub table ParseError | message: Str {
  bad_notation       | "write it as 16:0x1021, koopman:0x8810 or x^16+x^12+x^5+1"
  bad_width          | "a check has from 1 to 64 bits"
  too_many_bits      | "the pattern is wider than the check, so leave out its top term"
  repeated_term      | "a term is repeated"
  no_constant_term   | "it has no +1 term, so its lowest bit has to be set"
}

// A bare number is refused, since catalogs mean different polynomials by the same one.
pub fn Polynomial.parse(text: Str) -> Polynomial {
  match text.cut(':') {
    ("koopman", some(pattern)) => from_koopman(parse_hex(pattern))
    (width, some(pattern)) => from_taps(parse_width(width), parse_hex(pattern))
    (terms, none) => parse_terms(terms)
  }
}

// The number of terms, with the top one.
pub fn Polynomial.term_count(self) -> Int { @taps.count_ones() + 1 }

// As in 16:0x1021.
pub fn Polynomial.name(self) -> Text {
  var text = ""
  @add_name(edit text)
  text
}

pub fn Polynomial.add_name(self, edit text: Text) {
  text.add_int(@width)
  text.add(":0x")
  for digit in reverse 0..@width.ceil_div(4) {
    text.push(hex_digits[Int((@taps >> (4 * digit)) & 15)])
  }
}

const hex_digits = "0123456789ABCDEF"

pub fn Polynomial.name_size(self) -> Size {
  (if @width < 10 { 4 } else { 5 }) + @width.ceil_div(4)
}

// As in x^16+x^12+x^5+1.
pub fn Polynomial.add_formula(self, edit text: Text) {
  text.add(term_texts[@width])
  var rest = @taps
  while rest != 0 {
    power = rest.bit_width() - 1
    text.add(term_texts[power])
    rest ^= u64(1) << power
  }
}

const term_texts: List<Text> = List.filled_by(max_width + 1, power => match power {
  0 => "1"
  1 => "x+"
  else => "x^{power}+"
})

fn from_taps(width: Width, taps: u64) -> Polynomial {
  if taps >> (width - 1) > 1 { fail ParseError.too_many_bits }
  if taps & 1 == 0 { fail ParseError.no_constant_term }
  Polynomial { width, taps }
}

// Koopman's notation keeps the top term, and leaves out the term 1.
fn from_koopman(pattern: u64) -> Polynomial {
  width = Width.of(pattern.bit_width()) else fail ParseError.bad_width
  below_top = pattern ^ (u64(1) << (width - 1))
  from_taps(width, (below_top << 1) | 1)
}

fn parse_terms(text: Str) -> Polynomial {
  var powers = List<Int>()
  for term in text.split('+') { powers.push(parse_term(term.trim())) }
  if Set.of(powers).size < powers.size { fail ParseError.repeated_term }

  powers.sort()
  top = powers.pop() else fail ParseError.bad_notation
  width = Width.of(top) else fail ParseError.bad_width
  var taps: u64 = 0
  for power in powers { taps |= u64(1) << power }
  from_taps(width, taps)
}

// Returns the term's power of x.
fn parse_term(term: Str) -> Int {
  if term == "1" { return 0 }
  if term == "x" { return 1 }
  term.strip_prefix("x^")?.parse_digits(10) else fail ParseError.bad_notation
}

fn parse_width(digits: Str) -> Width {
  number = digits.parse_digits(10) else fail ParseError.bad_notation
  Width.of(number) else fail ParseError.bad_width
}

fn parse_hex(text: Str) -> u64 {
  digits = text.strip_prefix("0x") else fail ParseError.bad_notation
  if digits.is_empty() { fail ParseError.bad_notation }

  var number: u64 = 0
  for byte in digits.bytes {
    digit = byte.to_digit(16) else fail ParseError.bad_notation
    if number >> 60 != 0 { fail ParseError.too_many_bits }
    number = (number << 4) | u64(digit)
  }

  number
}
