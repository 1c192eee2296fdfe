import ./samples { drawn }

const sent: List<Messages> = [Messages { length: 40, share: 2 }, Messages { length: 600, share: 1 }]

// Returns all that's printed, and each candidate's kind.
fn outcome(candidates: [Polynomial], memory: Int, cores: Size) -> (Text, List<Size>) {
  var workspace = Workspace.new(memory, cores), printed = ""
  field = run(candidates, sent, edit workspace, lines => printed.add("{lines}\n"))
  (printed, field.kind_of)
}

// With this many cores, the candidates are surveyed one by one.
const plenty = 10_000

// Under the small caps, some candidates fit in a quota and some don't.
test "dividing the cap among cores doesn't change the report" {
  candidates = List.filled_by(40, i => drawn(each_width(i), u64(i)))
  memory = each(0, 3000, 20_000, 100_000, 64 << 20)
  expect outcome(candidates, memory, each(1, 4, 16)) == outcome(candidates, memory, plenty)
}

fn each_width(i: Int) -> Int { 1 + i * 7 % 22 }

test "nor does it with several batches" {
  candidates = List.filled_by(2100, i => drawn(6 + i % 4, u64(i)))
  memory = each(5000, 64 << 20)
  expect outcome(candidates, memory, 4) == outcome(candidates, memory, plenty)
}
