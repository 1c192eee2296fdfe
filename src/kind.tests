import ./polynomial { Width }
import ./samples { drawn, ethernet }
import ./survey { survey }
import ./workspace { Workspace }

test "a kind has each length's cover, in no more steps than its table has rows" (
  width: Width,
  seed: u64,
  numbers: List<u16>,
) {
  lengths = numbers.map(number => Length(1 + number % 600)).sorted()
  var workspace = Workspace.new(Int(seed % 20_000))
  found = survey(drawn(width.ceil_div(2), seed), 600, edit workspace)
  kind = Kind.of(found, lengths)
  expect kind.steps.size <= found.stretches(600).size
  for length in lengths {
    expect kind.at(length)
      == Cover { caught: found.caught(length), at_best: found.caught_at_best(length) }
  }
}

test "its steps are at the traffic's lengths, so that drops between them make no new kind" {
  var workspace = Workspace.new(1 << 20)
  expect Kind.of(survey(ethernet, 400, edit workspace), [100, 171, 400, 400]).steps == [
    Step { first: 100, cover: Cover { caught: 6, at_best: 6 } },
    Step { first: 400, cover: Cover { caught: 4, at_best: 4 } },
  ]
}
