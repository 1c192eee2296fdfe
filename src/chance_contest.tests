import unicode
import ./contest
import ./rate { Rate }
import ./samples { drawn }
import ./traffic { Messages }
import ./weights

const sent: List<Messages> = [Messages { length: 9, share: 5 }, Messages { length: 200, share: 1 }]

fn printed(
  candidates: [Polynomial],
  memory: Int,
  cores: Size,
  kept_cells: Size,
  top: Size = 100,
) -> Text {
  var workspace = Workspace.new(memory, cores), text = ""
  field = contest.run(candidates, sent, edit workspace, _ => {})
  rate = Rate.parse("1e-3") else panic("it's a rate")
  under = Conditions.new(rate, sent, workspace.capacity())
  outcome = run(candidates, field, under, kept_cells, top, edit workspace)
  outcome.print(edit workspace, lines => text.add("{lines}\n"))
  text
}

// The caps have room for no tables, for the short length's, for one worker's and for every core's.
test "the ranking is the same on any number of cores, and however few cells are kept" {
  candidates = List.filled_by(12, i => drawn(if i == 4 { 33 } else { 1 + i * 7 % 11 }, u64(i)))
  memory = each(0, 1000, 6000, 100_000)
  expect printed(candidates, memory, each(1, 5), each(0, 10, 100))
    == printed(candidates, memory, 1, 100)
}

// A check and its mirror image tie, so their repeats' rows come in turn.
test "each repeat has its own row, however few cells are kept" {
  checks = [u64(0x03), 0x41, 0x09, 0x11, 0x27].map(taps => Polynomial { width: 7, taps })
  candidates = List.filled_by(17, i => checks[i * 3 % 7 % 5])
  rows = printed(candidates, 100_000, each(1, 3), each(0, 2, 4, 100)).lines()[3..]
  alone =
    candidates.map(check => cells_of(printed([check], 100_000, 1, 100).lines()[3])[1..].join(" "))
  expect rows.map(row => cells_of(row)[1..].join(" "))
    == alone.sorted_by(row => row.words().get(1)?.to_float() else 1.0)
}

test "a slow candidate among quick ones gets its own figures" {
  candidates = [drawn(8, 1), drawn(weights.max_quick_width + 1, 2), drawn(9, 3)]
  together = printed(candidates, 20_000, 3, 100).lines().map(line => line.words().list().join(" "))
  for candidate in candidates {
    alone = printed([candidate], 20_000, 1, 100).lines()[3].words().list()[1..].join(" ")
    expect together.any(line => line.ends_with(alone))
  }
}

fn cells_of(line: Str) -> List<Text> {
  line.split_text("  ").filter(cell => not cell.is_empty()).map(cell => "{cell.trim()}")
}

// The widest name and figures are in the last row, since x^40+1 only has bounds.
test "a cut ranking has the same first rows, and is only as wide as they need" {
  candidates = [
    drawn(3, 1),
    Polynomial { width: 40, taps: 1 },
    drawn(11, 2),
    drawn(9, 3),
    drawn(1, 1),
  ]
  top = each(1..candidates.size)
  whole = printed(candidates, 100_000, 1, 100).lines()[2..].map(line => cells_of(line))
  cut = printed(candidates, 100_000, each(1, 3), each(0, 6, 100), top).lines()
  expect cut[2..cut.size - 2] == unicode.format_table(whole[..top + 1], []).lines()
  expect cut[cut.size - 2] == "and {candidates.size - top} more"
  expect cut[cut.size - 1] == "unknowns leave 1 of them in the running: 40:0x0000000001"
}
