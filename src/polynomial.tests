import ./samples { ccitt, drawn, ethernet }

fn Polynomial.formula(self) -> Text {
  var text = ""
  @add_formula(edit text)
  text
}

test "the three notations name the same polynomial" {
  text = each("16:0x1021", "koopman:0x8810", "x^16+x^12+x^5+1", "1 + x^5 + x^12 + x^16")
  expect Polynomial.parse(text) == ccitt
  expect Polynomial.parse("koopman:0x82608edb") == ethernet
}

test "the narrowest and the widest checks" {
  expect Polynomial.parse(each("x+1", "1:0x1", "koopman:0x1")) == Polynomial { width: 1, taps: 1 }
  expect Polynomial.parse("koopman:0xFFFFFFFFFFFFFFFF").name() == "64:0xFFFFFFFFFFFFFFFF"
}

test "it's printed as catalogs print it" {
  expect ethernet.name() == "32:0x04C11DB7"
  expect Polynomial.parse("5:0x13").formula() == "x^5+x^4+x+1"
  expect ccitt.term_count() == 4
}

test "what's printed reads back" (width: Width, seed: u64) {
  polynomial = drawn(width, seed)
  expect Polynomial.parse(polynomial.name()) == polynomial
  expect polynomial.name_size() == polynomial.name().size
  expect Polynomial.parse(polynomial.formula()) == polynomial
}

test "each mistake has its own message" {
  expect Polynomial.parse(
    each("", "0x1021", "16:1021", "16:0x", "x^3+", "x^-1", "8:0xg1")
  ) fails :bad_notation
  expect Polynomial.parse(each("0:0x1", "65:0x1", "x^65+1", "1", "koopman:0x0")) fails :bad_width
  expect Polynomial.parse(each("16:0x11021", "64:0x10000000000000001")) fails :too_many_bits
  expect Polynomial.parse("x^3+x+x^1+1") fails :repeated_term
  expect Polynomial.parse(each("16:0x8408", "x^3+x")) fails :no_constant_term
}

test "no text makes it panic" (text: Text) {
  _ = Polynomial.parse(text) catch _ { return }
}
