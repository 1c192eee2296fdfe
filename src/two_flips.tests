import ./model { NarrowWidth }
import ./samples { ccitt, drawn, ethernet }

type ModelLength = Int where 1 <= it <= 300

test "it agrees with the model as far as it claims" (
  width: NarrowWidth,
  seed: u64,
  longest: ModelLength,
  memory: u16,
) {
  polynomial = drawn(width, seed)
  finding = search(polynomial, longest, memory)
  shortest = model.shortest_lengths(polynomial, finding.cleared + 1).get(2)
  if finding.example is some(found) {
    expect shortest == found.length
  } else {
    expect shortest is none or shortest == finding.cleared + 1
    expect finding.cleared >= longest or memory < 400
  }
}

test "it finds the published periods" {
  expect search(ccitt, profile.max_length, 1 << 20).cleared == 32_751
  expect search(ethernet, profile.max_length, 1 << 21).cleared == 4_294_967_263
}

test "a small cap shortens its reach" {
  expect search(ethernet, profile.max_length, 1600) == Finding { cleared: 10_000 - 31 }
  expect search(ethernet, profile.max_length, 0) == Finding { cleared: 0 }
}
