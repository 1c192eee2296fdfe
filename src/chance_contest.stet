// Ranks all of the candidates by their chances at an error rate, and prints the ranking.
import ./polynomial { Polynomial }
import ./ranking { Field }
import ./report { Columns }
import ./score { Conditions }
import ./scoresheet { Scoresheet }
import ./shortlist { Shortlist }
import ./workspace { Workspace }

// A ranking by chance that's ready to print.
pub type Outcome {
  candidates: [Polynomial],
  pub readonly shown: Shortlist,
  columns: Columns,
  sheet: Scoresheet,
}

// Only the first `top` rows will be printed.
pub fn run(
  candidates: [Polynomial],
  field: Field,
  take under: Conditions,
  kept_cells: Size,
  top: Size,
  edit workspace: Workspace,
) -> Outcome {
  claim never uses Workspace.new
  claim never uses Workspace.quotas

  // A whole ranking's columns are fitted as the scores come, which saves working out again those
  // that aren't kept. A cut one has to wait for its rows, since the rest mustn't widen a column.
  is_cut = top < candidates.size
  var columns = Columns.for_chances(under.lengths)
  sheet = Scoresheet.of(candidates, field, under, kept_cells, edit workspace, score => {
    if not is_cut { columns.fit(score) }
  })

  shown = Shortlist.by_chance(sheet.standings, top)
  if is_cut {
    sheet.for_each(shown.rows, edit workspace, (_, score) => columns.fit(score))
  }

  Outcome { candidates, shown, columns, sheet }
}

// `print` takes one or more lines, without the last one's ending.
pub fn Outcome.print(self, edit workspace: Workspace, print: fn(Str)) {
  claim never uses Workspace.new
  claim never uses Workspace.quotas

  report.print_by_chance(@candidates, @sheet.rate(), @columns, @shown, print, visit => {
    @sheet.for_each(@shown.rows, edit workspace, visit)
  })
}
