// Scores all of the candidates at an error rate, and prints their ranking.
//
// A check is one *entrant*, however often it was given. There's a cell for each entrant at each
// different length, which may be too many to hold. So only the first entrants' cells are kept, and
// any others are worked out again as they're printed.
import parallel
import ./chance_ranking { Standing }
import ./distinct { Distinct }
import ./kind { Kind }
import ./polynomial { Polynomial }
import ./ranking { Field }
import ./report { Columns }
import ./score { Conditions, Score }
import ./shortlist { Shortlist }
import ./weights
import ./workspace { Workspace }

// Returns how many cells are held at a time. Usual traffic has far fewer.
pub fn cells_to_keep(candidates: [Polynomial]) -> Size { max(1 << 16, 32 * candidates.size) }

const max_batch = 512

// A ranking by chance that's ready to print.
pub type Outcome {
  candidates: [Polynomial],
  pub readonly shown: Shortlist,
  columns: Columns,
  scoresheet: Scoresheet,
}

// Ranks all of the candidates, and lays out the first `top` rows.
pub fn run(
  candidates: [Polynomial],
  field: Field,
  take under: Conditions,
  kept_cells: Size,
  top: Size,
  edit workspace: Workspace,
) -> Outcome {
  claim never uses Workspace.new
  claim never uses Workspace.shares

  entrants = Entrants.of(candidates, field)
  kept_rows = kept_cells / under.lengths.items.size
  batch_size = max(min(kept_rows, max_batch), workspace.cores)
  numbers = List<Size>.filled_by(candidates.size, i => i)
  var columns = Columns.for_chances(under.lengths)
  var standings = List<Standing>(), kept = List<Score>()
  for batch in numbers[..entrants.checks.items.size].chunks(batch_size) {
    for score in take entrants.scores(batch, under, edit workspace) {
      columns.fit(score)
      standings.push(Standing.of(score))
      if kept.size < kept_rows { kept.push(score) }
    }
  }

  entrant_of = entrants.checks.number_of
  shown = Shortlist.by_chance(entrant_of.map(entrant => standings[entrant]), top)
  scoresheet = Scoresheet { entrants, under, kept, batch_size }
  if shown.more > 0 {
    // The rows that are left out mustn't widen a column.
    columns = Columns.for_chances(scoresheet.under.lengths)
    scoresheet.for_each(shown.rows, edit workspace, (_, score) => columns.fit(score))
  }

  Outcome { candidates, shown, columns, scoresheet }
}

// `print` takes one or more lines, without the last one's ending.
pub fn Outcome.print(self, edit workspace: Workspace, print: fn(Str)) {
  claim never uses Workspace.new
  claim never uses Workspace.shares

  report.print_by_chance(@candidates, @scoresheet.under.rate, @columns, @shown, print, visit => {
    @scoresheet.for_each(@shown.rows, edit workspace, visit)
  })
}

// The first entrants' scores, and what it takes to work out the others again.
type Scoresheet { entrants: Entrants, under: Conditions, kept: List<Score>, batch_size: Size }

// Visits these candidates in order. A batch is as many of them as need no more than `batch_size`
// scores to be worked out again, so the repeats in it are free.
fn Scoresheet.for_each(self, numbers: [Size], edit workspace: Workspace, visit: fn(Size, Score)) {
  entrant_of = @entrants.checks.number_of
  var first = 0
  while first < numbers.size {
    var dropped = Set<Size>(), end = first
    for number in numbers[first..] {
      entrant = entrant_of[number]
      if entrant >= @kept.size and not dropped.has(entrant) {
        if dropped.size == @batch_size { break }
        dropped.add(entrant)
      }

      end += 1
    }

    again = @entrants.scores(dropped.keys(), @under, edit workspace)
    for number in numbers[first..end] {
      entrant = entrant_of[number]
      visit(number, if dropped.position(entrant) is some(at) { again[at] } else { @kept[entrant] })
    }

    first = end
  }
}

// The different checks among the candidates, with the kinds that their surveys found.
type Entrants { checks: Distinct<Polynomial>, kinds: List<Kind>, kind_of: List<Size> }

fn Entrants.of(candidates: [Polynomial], field: Field) -> Entrants {
  checks = Distinct.of(candidates)
  var kind_of = List<Size>.filled(checks.items.size, 0)
  for number, entrant in checks.number_of { kind_of[entrant] = field.kind_of[number] }
  Entrants { checks, kinds: field.kinds(), kind_of }
}

fn Entrants.score(self, number: Size, under: Conditions, edit words: [u64]) -> Score {
  Score.of(@checks.items[number], @kinds[@kind_of[number]], under, edit words)
}

// The cores share out the quick candidates, and then they all work on each slow one in turn.
fn Entrants.scores(
  self,
  numbers: [Size],
  under: Conditions,
  edit workspace: Workspace,
) -> List<Score> {
  quick = numbers.filter(number => not is_slow(@checks.items[number], under))
  most = quick.map(number => under.words_needed(@checks.items[number])).max() else 0
  var done = with_team(edit workspace, most, (edit words, team) => {
    bounds = List.filled_by(team + 1, worker => worker * most)
    parallel
      .map_parts(edit words, bounds, (worker, edit own) => {
        part = quick[worker * quick.size / team..(worker + 1) * quick.size / team]
        part.map(number => @score(number, under, edit own))
      })
      .flatten()
  })

  done.reverse()
  numbers.map(number => if is_slow(@checks.items[number], under) {
    own = under.words_needed(@checks.items[number])
    with_team(edit workspace, own, (edit words, _) => @score(number, under, edit words))
  } else {
    done.pop() else panic("each quick one was scored")
  })
}

fn is_slow(candidate: Polynomial, under: Conditions) -> Bool {
  candidate.width > weights.max_quick_width and under.words_needed(candidate) > 0
}

// Lends `own` words for each of as many workers as the cores and the cap allow.
inline fn with_team<R>(edit workspace: Workspace, own: Size, work: fn(edit [u64], Int) -> R) -> R {
  team = if own == 0 { workspace.cores } else { workspace.team(true, 0, own) }
  if team < 1 { panic("a chance is only worked out if its tables fit") }
  workspace.lend(team * own, (edit words) => work(edit words, team))
}
