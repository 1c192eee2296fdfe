// The designer's traffic: which lengths of message are sent, and how often.
import ./profile { Length }

pub type Share = Int where it >= 1

// Messages of one length. Shares are relative, so they can be percentages or counts.
pub data Messages { length: Length, share: Share }

pub table ParseError | message: Str {
  bad_length         | "a length is a whole number of bits, as in 512, or of bytes, as in 64B, from 1 to 2^60 bits"
  bad_share          | "a share is a whole number from 1 to 2^63-1, as in 64B:90"
}

// Reads LENGTH or LENGTH:SHARE.
pub fn Messages.parse(text: Str) -> Messages {
  (length, share) = text.cut(':')
  Messages {
    length: parse_length(length) else fail ParseError.bad_length,
    share: parse_share(share else "1") else fail ParseError.bad_share,
  }
}

// Returns the lengths, with the shortest first.
pub fn lengths_of(traffic: [Messages]) -> List<Length> {
  claim result.is_sorted() and every messages in traffic { result.has(messages.length) }

  traffic.map(messages => messages.length).sorted()
}

fn parse_length(text: Str) -> Length? {
  (digits, unit) = if text.strip_suffix("B") is some(bytes) { (bytes, 8) } else { (text, 1) }
  count = try digits.parse_digits(10)
  Length.of(try count.checked_mul(unit))
}

fn parse_share(digits: Str) -> Share? { Share.of(try digits.parse_digits(10)) }
