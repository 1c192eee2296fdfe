// Holds the candidates' tables back until the rankings say which ones to print.
//
// There may be too many to hold. So only the first candidates' tables are kept, and any others that
// are wanted are surveyed again.
import ./contest
import ./polynomial { Polynomial }
import ./traffic { Messages }
import ./workspace { Workspace }

// This is room for hundreds of the widest checks' tables, which are the slowest to make.
const usual_room = 1 << 20

// tables[i] is candidate i's. `room` is in bytes, and the last table may overrun it.
pub type HeldTables { tables: List<Text>, room: Int }

pub fn HeldTables.new(room: Size = usual_room) -> HeldTables { HeldTables { tables: [], room } }

// Takes what `contest.run` would print next, which is whole tables with a blank line between them.
pub fn HeldTables.add(edit self, lines: Str) {
  if @room <= 0 { return }
  for own in lines.trim_end().split_text("\n\n") {
    @tables.push("{own}\n")
    @room -= own.size
    if @room <= 0 { return }
  }
}

// Prints these candidates' tables as `contest.run` would.
pub fn HeldTables.print(
  self,
  numbers: [Size],
  candidates: [Polynomial],
  sent: [Messages],
  edit workspace: Workspace,
  print: fn(Str),
) {
  require numbers.is_sorted()
  claim never uses Workspace.new
  claim never uses Workspace.quotas except [contest.run]

  held = numbers.partition_point(number => number < @tables.size)
  for number in numbers[..held] { print(@tables[number]) }
  _ = contest.run(numbers[held..].map(number => candidates[number]), sent, edit workspace, print)
}
