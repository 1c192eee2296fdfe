import ./model { NarrowWidth }
import ./samples { ccitt, drawn, ethernet }

type ModelLength = Int where 1 <= it <= 300

fn search_within(polynomial: Polynomial, longest: Length, memory: Int) -> Finding {
  var workspace = Workspace.new(memory)
  search(polynomial, longest, edit workspace)
}

test "it agrees with the model as far as it claims" (
  width: NarrowWidth,
  seed: u64,
  longest: ModelLength,
  memory: u16,
) {
  polynomial = drawn(width, seed)
  finding = search_within(polynomial, longest, memory)
  shortest = model.shortest_lengths(polynomial, finding.cleared + 1).get(2)
  if finding.example is some(found) {
    expect shortest == found.length
  } else {
    expect shortest is none or shortest == finding.cleared + 1
    expect finding.cleared >= longest or memory < 800
  }
}

test "it finds the published periods" {
  expect search_within(ccitt, profile.max_length, 1 << 20).cleared == 32_751
  expect search_within(ethernet, profile.max_length, 1 << 22).cleared == 4_294_967_263
}

test "a small cap shortens its reach" {
  expect search_within(ethernet, profile.max_length, 3200) == Finding { cleared: 10_000 - 31 }
  expect search_within(ethernet, profile.max_length, 0) == Finding { cleared: 0 }
}

// With this cap and a wide check, the rounds reach periods of 2^22, 2^26 and 2^30.
test "a period is found in whichever round reaches it" {
  (text, period) = each(
    ("x^64+x+1", 4095),
    ("x^22+x+1", (1 << 22) - 1),
    ("x^44+x^2+1", (1 << 23) - 2),
    ("x^25+x^3+1", (1 << 25) - 1),
    ("x^50+x^6+1", (1 << 26) - 2),
    ("x^28+x^3+1", (1 << 28) - 1),
  )
  found = search_within(Polynomial.parse(text), profile.max_length, 1 << 20)
  expect found.example?.positions == [0, period]
}

test "a quota that's too small is refused, and doesn't shorten its reach" {
  var quotas = Workspace.new(3200, 2).quotas()
  expect search(ethernet, profile.max_length, edit quotas[0]) fails OverQuota {}
}
