// Surveys all of the candidates, and prints their tables in order.
//
// When there are many, each core takes a few at a time, with a share of the memory cap. A candidate
// that needs more than a share is surveyed again by itself, so its answer is the same either way.
import parallel
import ./polynomial { Polynomial }
import ./ranking { Field }
import ./report
import ./survey { survey }
import ./traffic { Messages }
import ./workspace { Workspace }

// A batch is long enough to keep the cores busy, and its text is all that's held unprinted.
const jobs_per_batch = 128

// Narrow checks take microseconds, so a job has several.
fn job_size(candidates: [Polynomial]) -> Size {
  if candidates.all(candidate => candidate.width <= 20) { 8 } else { 1 }
}

// `print` takes one or more lines, without the last one's ending.
pub fn run(
  candidates: [Polynomial],
  sent: [Messages],
  edit workspace: Workspace,
  print: nonblocking fn(Str),
) -> Field {
  var field = Field.new()
  if candidates.size < 2 * workspace.cores {
    one_by_one(candidates, sent, edit workspace, edit field, print)
    return field
  }

  size = job_size(candidates)
  var unprinted = List<Sheet>()
  for batch in candidates.chunks(size * jobs_per_batch) {
    jobs = batch.chunks(size).list()
    (_, sheets) = parallel.both_complete(
      () => {
        for sheet in unprinted { print(sheet.text) }
      },
      () => parallel.map(jobs, job => {
        var share = workspace.share()
        Sheet.of(job, sent, edit share) catch _ { return none }
      }),
    )

    unprinted.clear()
    for i, result in take sheets {
      if take result is some(sheet) {
        sheet.enter(sent, edit field)
        unprinted.push(sheet)
      } else {
        for sheet in unprinted { print(sheet.text) }
        unprinted.clear()
        one_by_one(jobs[i], sent, edit workspace, edit field, print)
      }
    }
  }

  for sheet in unprinted { print(sheet.text) }
  field
}

fn one_by_one(
  candidates: [Polynomial],
  sent: [Messages],
  edit workspace: Workspace,
  edit field: Field,
  print: nonblocking fn(Str),
) {
  for job in candidates.chunks(1) {
    sheet = Sheet.of(job, sent, edit workspace) catch _ { panic("only a share can be too small") }
    print(sheet.text)
    sheet.enter(sent, edit field)
  }
}

// Some candidates' tables, with a blank line between them, and their levels for the ranking.
type Sheet { text: Text, levels: List<u8> }

// This much is enough for most tables.
const bytes_per_table = 512

fn Sheet.of(candidates: [Polynomial], sent: [Messages], edit workspace: Workspace) -> Sheet {
  longest = traffic.longest(sent)
  var text = "", levels = List<u8>()
  text.reserve(bytes_per_table * candidates.size)
  for i, candidate in candidates {
    profile = survey(candidate, longest, edit workspace)
    if i > 0 { text.push('\n') }
    report.add_protection_table(edit text, profile, longest)
    ranking.add_levels(edit levels, profile, sent)
  }

  Sheet { text, levels }
}

fn Sheet.enter(self, sent: [Messages], edit field: Field) {
  for levels in @levels.chunks(2 * sent.size) { field.add(levels) }
}
