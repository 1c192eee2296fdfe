fn fraction(text: Str) -> Text? {
  Rate.parse(text).map(it => "{it.numerator}/{it.denominator}")
}

test "a rate is read exactly" {
  expect fraction(each("0.001", ".001", "1e-3", "1E-003", "1.e-3", "0.00001e+2")) == "1/1000"
  expect fraction("2.5e-7") == "25/100000000"
  expect fraction("0.4999999999999999999999") == "4999999999999999999999/10000000000000000000000"
}

test "both ends of the range are rates, and nothing beyond them is" {
  expect Rate.parse(each("0.5", "5e-1", "0.500", "1e-18", "0.000000000000000001", "100e-20"))
    is not none
  expect Rate.parse(
    each("0", "0e-5", "1", "0.51", "0.5000000000000000000000001", "9.999999999999999999999e-19")
  ) is none
  expect Rate.parse(each("1e-9223372036854775808", "1e-999999999999", "1e999999999999")) is none
}

test "it may have any number of digits" {
  expect Rate.parse("0.{"0".repeat(6000)}1e6000") is not none
}

test "anything else is refused" {
  expect Rate.parse(each("", ".", "e-3", "1e", "1e-", "1e-3e0", "1e-1.5", "0.1.2", "0,1")) is none
  expect Rate.parse(each("-0.1", "+0.1", ".-1", " 0.1", "1%", "1/8", "nan", "inf", "0x.1")) is none
}

test "a rate in a float's own notation is in range just if the float is" (digits: u16, places: u8) {
  number = F64.from_decimal(digits, -Int(places % 30))
  expect (Rate.parse("{number}") is not none) == (1e-18 <= number <= 0.5)
}

test "no text makes it panic" (text: Text) {
  expect Rate.parse(text) is not some(rate) or rate.text == text
}
