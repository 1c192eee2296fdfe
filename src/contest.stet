// Surveys all of the candidates, and prints their tables in order.
//
// When there are many, each core takes a few at a time, with a quota of the memory cap. A candidate
// that needs more than a quota is surveyed again by itself, so its answer is the same either way.
import parallel
import ./kind { Kind }
import ./polynomial { Polynomial }
import ./profile { Length }
import ./ranking { Field }
import ./report
import ./survey { survey }
import ./traffic { Messages }
import ./workspace { OverQuota, Workspace }

// A batch is long enough to keep the cores busy, and its text is all that's held unprinted.
const jobs_per_batch = 128

// Narrow checks take microseconds, so a job has several.
fn job_size(candidates: [Polynomial]) -> Size {
  if candidates.all(candidate => candidate.width <= 20) { 8 } else { 1 }
}

// `print` takes one or more lines, without the last one's ending.
pub fn run(
  candidates: [Polynomial],
  sent: [Messages],
  edit workspace: Workspace,
  print: fn(Str),
) -> Field {
  claim never uses Workspace.new
  claim never uses Workspace.quotas except [on_all_cores]

  lengths = traffic.lengths_of(sent)
  var field = Field.new()
  if candidates.size < 2 * workspace.cores {
    one_by_one(candidates, lengths, edit workspace, edit field, print)
    return field
  }

  size = job_size(candidates)
  for batch in candidates.chunks(size * jobs_per_batch) {
    jobs = batch.chunks(size).list()
    for i, result in on_all_cores(jobs, lengths, workspace) {
      if result is some(sheet) {
        print(sheet.text)
        for kind in sheet.kinds { field.add(kind) }
      } else {
        one_by_one(jobs[i], lengths, edit workspace, edit field, print)
      }
    }
  }

  field
}

// A job has to hold one of the quotas while it runs, so no more of them are ever alive.
type Agenda { idle: List<Workspace>, started: Size, sheets: List<Sheet?> }
type Job { number: Size, quota: Workspace, sheet: Sheet? = none }

// Returns each job's sheet, or none if it needs more than a quota. The workspace can't grow
// meanwhile, and the quotas are gone when this returns.
fn on_all_cores(jobs: [[Polynomial]], lengths: [Length], workspace: Workspace) -> List<Sheet?> {
  claim Workspace.quotas.calls.size <= 1

  agenda = parallel.work_through(
    Agenda { idle: workspace.quotas(), started: 0, sheets: List.filled_by(jobs.size, _ => none) },
    at_once: workspace.cores,
    next: (edit plan) => {
      if plan.started == jobs.size { return none }
      quota = try plan.idle.pop()
      plan.started += 1
      Job { number: plan.started - 1, quota }
    },
    run: (take job) => {
      job.sheet = Sheet.of(jobs[job.number], lengths, edit job.quota) catch OverQuota(_) { none }
      job
    },
    finish: (edit plan, take job) => {
      Job { number, quota, sheet } = take job
      plan.sheets[number] = sheet
      plan.idle.push(quota)
    },
  )

  take agenda.sheets
}

fn one_by_one(
  candidates: [Polynomial],
  lengths: [Length],
  edit workspace: Workspace,
  edit field: Field,
  print: fn(Str),
) {
  for job in candidates.chunks(1) {
    sheet = Sheet.of(job, lengths, edit workspace) catch OverQuota(_) {
      panic("only a quota can be too small")
    }

    print(sheet.text)
    for kind in sheet.kinds { field.add(kind) }
  }
}

// Some candidates' tables, with a blank line between them, and their kinds for the ranking.
type Sheet { text: Text, kinds: List<Kind> }

// This much is enough for most tables.
const bytes_per_table = 512

fn Sheet.of(candidates: [Polynomial], lengths: [Length], edit workspace: Workspace) -> Sheet {
  longest = lengths.last() else panic("there's no traffic")
  var text = "", kinds = List<Kind>()
  text.reserve(bytes_per_table * candidates.size)
  for i, candidate in candidates {
    profile = survey(candidate, longest, edit workspace)
    if i > 0 { text.push('\n') }
    report.add_protection_table(edit text, profile, longest)
    kinds.push(Kind.of(profile, lengths))
  }

  Sheet { text, kinds }
}
