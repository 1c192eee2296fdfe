// Scores all of the candidates at an error rate.
//
// A check is one *entrant*, however often it was given. There's a cell for each entrant at each
// different length, which may be too many to hold. So only the first entrants' cells are kept, and
// any others are worked out again when they're wanted.
import parallel
import ./chance_ranking { Standing }
import ./distinct { Distinct }
import ./kind { Kind }
import ./polynomial { Polynomial }
import ./ranking { Field }
import ./rate { Rate }
import ./score { Conditions, Score }
import ./weights
import ./workspace { Workspace }

// Returns how many cells are held at a time. Usual traffic has far fewer.
pub fn cells_to_keep(candidates: [Polynomial]) -> Size { max(1 << 16, 32 * candidates.size) }

const max_batch = 512

// A check, and the number of the kind that its survey found.
data Entrant { check: Polynomial, kind: Size }

// `standings` has each candidate's, and kept[i] is the score of entrants.items[i].
pub type Scoresheet {
  pub readonly standings: List<Standing>,
  scorer: Scorer,
  entrants: Distinct<Entrant>,
  kept: List<Score>,
  batch_size: Size,
}

// Scores each entrant once, and lets `visit` see its score whether or not that's kept.
pub fn Scoresheet.of(
  candidates: [Polynomial],
  field: Field,
  take under: Conditions,
  kept_cells: Size,
  edit workspace: Workspace,
  visit: fn(Score),
) -> Scoresheet {
  entrants = Distinct.of(List.filled_by(candidates.size, i => Entrant {
    check: candidates[i],
    kind: field.kind_of[i],
  }))

  kept_scores = kept_cells / under.lengths.items.size
  batch_size = max(min(kept_scores, max_batch), workspace.cores)
  scorer = Scorer { kinds: field.kinds(), under }
  var by_entrant = List<Standing>(), kept = List<Score>()
  for batch in entrants.items.chunks(batch_size) {
    for score in take scorer.scores(batch, edit workspace) {
      visit(score)
      by_entrant.push(Standing.of(score))
      if kept.size < kept_scores { kept.push(score) }
    }
  }

  standings = entrants.number_of.map(entrant_number => by_entrant[entrant_number])
  Scoresheet { standings, scorer, entrants, kept, batch_size }
}

pub fn Scoresheet.rate(self) -> read Rate { @scorer.under.rate }

// Visits the candidates that have these numbers, in order. A batch is as many of them as need no
// more than `batch_size` scores to be worked out again, so the repeats in it are free.
pub fn Scoresheet.for_each(
  self,
  candidate_numbers: [Size],
  edit workspace: Workspace,
  visit: fn(Size, Score),
) {
  entrant_numbers = candidate_numbers.map(candidate_number => @entrants.number_of[candidate_number])
  var first = 0
  while first < entrant_numbers.size {
    var dropped = Set<Size>(), end = first
    for entrant_number in entrant_numbers[first..] {
      if entrant_number >= @kept.size and not dropped.has(entrant_number) {
        if dropped.size == @batch_size { break }
        dropped.add(entrant_number)
      }

      end += 1
    }

    batch = dropped.map(entrant_number => @entrants.items[entrant_number])
    again = @scorer.scores(batch, edit workspace)
    for i in first..end {
      redone = dropped.position(entrant_numbers[i])
      score = if redone is some(at) { again[at] } else { @kept[entrant_numbers[i]] }
      visit(candidate_numbers[i], score)
    }

    first = end
  }
}

// What it takes to score any entrant.
type Scorer { kinds: List<Kind>, under: Conditions }

// Returns the entrants' scores, in order. The cores divide the quick entrants among them, and then
// they all work on each slow one in turn.
fn Scorer.scores(self, entrants: [Entrant], edit workspace: Workspace) -> List<Score> {
  var scores = @quick_scores(entrants.filter(entrant => not @is_slow(entrant)), edit workspace)
  for at, entrant in entrants {
    if @is_slow(entrant) { scores.insert(at, @slow_score(entrant, edit workspace)) }
  }

  scores
}

fn Scorer.is_slow(self, entrant: Entrant) -> Bool {
  entrant.check.width > weights.max_quick_width and @under.words_needed(entrant.check) > 0
}

fn Scorer.quick_scores(self, entrants: [Entrant], edit workspace: Workspace) -> List<Score> {
  most = entrants.map(entrant => @under.words_needed(entrant.check)).max() else 0
  with_team(edit workspace, most, (edit words, team) => {
    bounds = List.filled_by(team + 1, worker => worker * most)
    parallel
      .map_parts(edit words, bounds, (worker, edit own) => {
        part = entrants[worker * entrants.size / team..(worker + 1) * entrants.size / team]
        part.map(entrant => @score(entrant, edit own))
      })
      .flatten()
  })
}

fn Scorer.slow_score(self, entrant: Entrant, edit workspace: Workspace) -> Score {
  own = @under.words_needed(entrant.check)
  with_team(edit workspace, own, (edit words, _) => @score(entrant, edit words))
}

fn Scorer.score(self, entrant: Entrant, edit words: [u64]) -> Score {
  Score.of(entrant.check, @kinds[entrant.kind], @under, edit words)
}

// Lends `own` words for each of as many workers as the cores and the cap allow.
inline fn with_team<R>(edit workspace: Workspace, own: Size, work: fn(edit [u64], Int) -> R) -> R {
  team = if own == 0 { workspace.cores } else { workspace.team(true, 0, own) }
  if team < 1 { panic("a chance is only worked out if its tables fit") }
  workspace.lend(team * own, (edit words) => work(edit words, team))
}
