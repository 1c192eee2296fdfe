test "a length is in bits or bytes, and its share is 1 unless it's given" {
  expect Messages.parse("12") == Messages { length: 12, share: 1 }
  expect Messages.parse("1500B:30") == Messages { length: 12_000, share: 30 }
  expect Messages.parse("144115188075855872B").length == profile.max_length
}

test "a bad length is refused" {
  expect Messages.parse(each("", "0", "0B", "-1", "B", "1.5", "64b", "1KB", ":3")) fails :bad_length
  expect Messages.parse(each("1152921504606846977", "9223372036854775807B")) fails :bad_length
}

test "a bad share is refused" {
  expect Messages.parse(
    each("8:", "8:0", "8:-1", "8:0.5", "8:1:1", "8:9223372036854775808")
  ) fails :bad_share
}

test "no text makes it panic" (text: Text) {
  _ = Messages.parse(text) catch _ { return }
}
