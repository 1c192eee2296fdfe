import ./samples { drawn }

const sent: List<Messages> = [Messages { length: 40, share: 2 }, Messages { length: 600, share: 1 }]

fn alone(candidate: Polynomial, memory: Int) -> Text {
  var workspace = Workspace.new(memory), printed = ""
  _ = contest.run([candidate], sent, edit workspace, lines => printed.add("{lines}\n"))
  printed
}

// The rooms hold no table, one, some of a job's, some jobs' and all of them.
test "the chosen tables are the same, however few were held" {
  candidates = List.filled_by(40, i => drawn(1 + i * 7 % 22, u64(i)))
  memory = each(3000, 100_000)
  var workspace = Workspace.new(memory, each(1, 4)), printed = ""
  var tables = HeldTables.new(each(0, 1, 1000, 7000, usual_room))
  _ = contest.run(candidates, sent, edit workspace, lines => tables.add(lines))

  chosen = List<Size>.filled_by(40, i => i).filter(number => number % 5 != 2)
  tables.print(chosen, candidates, sent, edit workspace, lines => printed.add("{lines}\n"))
  expect printed == chosen.map(number => alone(candidates[number], memory)).join("")
}

test "tables are only held until the room is used up" {
  var tables = HeldTables.new(5)
  tables.add("a\nb\n")
  tables.add("c\nd\n\ne\n")
  tables.add("f\n")
  expect tables.tables == ["a\nb\n", "c\nd\n"]
}
