import ./contest
import ./rate { Rate }
import ./samples { drawn }
import ./traffic { Messages }

const sent: List<Messages> = [Messages { length: 9, share: 5 }, Messages { length: 200, share: 1 }]

fn printed(candidates: [Polynomial], memory: Int, cores: Size, kept_cells: Size) -> Text {
  var workspace = Workspace.new(memory, cores), text = ""
  field = contest.run(candidates, sent, edit workspace, _ => {})
  rate = Rate.parse("1e-3") else panic("it's a rate")
  under = Conditions { rate, traffic: sent, capacity: workspace.capacity() }
  run(candidates, field, under, kept_cells, edit workspace, lines => text.add("{lines}\n"))
  text
}

// The caps have room for no tables, for the short length's, for one worker's and for every core's.
test "the ranking is the same on any number of cores, and however few cells are kept" {
  candidates = List.filled_by(12, i => drawn(if i == 4 { 33 } else { 1 + i * 7 % 11 }, u64(i)))
  memory = each(0, 1000, 6000, 100_000)
  expect printed(candidates, memory, each(1, 5), each(0, 10, 100))
    == printed(candidates, memory, 1, 100)
}

test "a slow candidate among quick ones gets its own figures" {
  candidates = [drawn(8, 1), drawn(weights.max_quick_width + 1, 2), drawn(9, 3)]
  together = printed(candidates, 20_000, 3, 100).lines().map(line => line.words().list().join(" "))
  for candidate in candidates {
    alone = printed([candidate], 20_000, 1, 100).lines()[3].words().list()[1..].join(" ")
    expect together.any(line => line.ends_with(alone))
  }
}
