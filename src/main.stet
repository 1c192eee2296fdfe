// crcpick --lengths LENGTH[:SHARE],... [--memory SIZE] [--error-rate RATE] [--top N] POLYNOMIAL...
import cli
import cores
import io
import settings
import system
import ./chance_contest { Outcome }
import ./contest
import ./held_tables { HeldTables }
import ./polynomial { Polynomial }
import ./ranking { Field }
import ./rate { Rate }
import ./report
import ./score { Conditions }
import ./scoresheet
import ./shortlist { Shortlist }
import ./traffic { Messages }
import ./workspace { Workspace }

const default_memory = "64M"

type Top = Int where 1 <= it <= 1_000_000

// Measures how many flipped bits a CRC always catches, and ranks candidate polynomials.
data Options {
  candidates: Candidates,  // as in 16:0x1021, koopman:0x8810 or x^16+x^12+x^5+1
  lengths: Text,  // in bits, or bytes with B, and each one's share of the traffic: 100,64B:9
  memory: Text = default_memory,  // the cap on the tables for searches and chances
  // also rank by the chance of unnoticed damage, if each bit flips with this chance, from 1e-18 to
  // 0.5. It assumes independent flips, which bursts are not
  error_rate: Text?,
  // print only the first N rows of each ranking, from 1 to 1000000, and those candidates' tables.
  // All are still measured and ranked. A last line tells of any that were left out and are still
  // "in the running", because their own unknowns could rank them N or better
  top: Text?,
}

Options is cli.Cli {
  candidates as "POLYNOMIAL",
  lengths as "-l --lengths LIST",
  memory as "-m --memory SIZE",
  error_rate as "-e --error-rate RATE",
  top as "-t --top N"
}

type Candidates = List<Text> where it.size > 0
type BadArgument { argument: Text, problem: Text }

fn parse_candidate(argument: Str) -> Polynomial {
  Polynomial.parse(argument) catch e { fail BadArgument { argument, problem: e.message } }
}

fn parse_messages(argument: Str) -> Messages {
  Messages.parse(argument) catch e { fail BadArgument { argument, problem: e.message } }
}

fn parse_memory(argument: Str) -> Int {
  problem = "a memory cap is a size in bytes, as in 4096, 500K, 64M or 2G"
  settings.SizeBase.binary.parse_size(argument) else fail BadArgument { argument, problem }
}

fn parse_rate(argument: Str) -> Rate {
  problem = "an error rate is a decimal number from 1e-18 to 0.5, as in 0.001 or 2.5e-7"
  Rate.parse(argument) else fail BadArgument { argument, problem }
}

fn parse_top(argument: Str) -> Top {
  problem = "the number of rows to show is a whole number from 1 to 1000000, in digits alone"
  count = argument.parse_digits(10) else fail BadArgument { argument, problem }
  Top.of(count) else fail BadArgument { argument, problem }
}

data Request {
  candidates: List<Polynomial>,
  sent: List<Messages>,
  memory: Int,
  rate: Rate?,
  top: Top?,
}

fn Request.parse(candidates: [Str], lengths: Str, memory: Str, rate: Str?, top: Str?) -> Request {
  Request {
    candidates: candidates.map(argument => parse_candidate(argument)),
    sent: lengths.split(',').list().map(argument => parse_messages(argument)),
    memory: parse_memory(memory),
    rate: rate.map(argument => parse_rate(argument)),
    top: top.map(argument => parse_top(argument)),
  }
}

// std/cli takes 300 bytes for each argument, which matters when there are thousands. So this reads
// the usual kind of command line, and returns none for anything else, such as help or a mistake.
fn usual_request(arguments: [system.Setting]) -> Request? {
  var candidates = List<Str>(), lengths: Str? = none, memory: Str? = none
  var rate: Str? = none, top: Str? = none, at = 0
  candidates.reserve(arguments.size)
  while arguments.get(at) is some(setting) {
    argument: Str = setting
    if not argument.starts_with("-") {
      candidates.push(argument)
      at += 1
      continue
    }

    value: Str = try arguments.get(at + 1)
    if value.is_empty() or value.starts_with("-") { return none }
    match argument {
      "-l" | "--lengths" if lengths is none => lengths = value
      "-m" | "--memory" if memory is none => memory = value
      "-e" | "--error-rate" if rate is none => rate = value
      "-t" | "--top" if top is none => top = value
      else => return none
    }

    at += 2
  }

  if candidates.is_empty() { return none }
  Request.parse(candidates, try lengths, memory else default_memory, rate, top)
}

fn read_request() -> Request {
  if usual_request(Env.args()) is some(request) { return request }
  options = cli.read<Options>("crcpick", reject_repeats: true)
  Request.parse(
    options.candidates.map(text => text[..]),
    options.lengths,
    options.memory,
    options.error_rate,
    options.top,
  )
}

// Prints each part of the report as soon as it's known.
fn print_all(request: Request, edit workspace: Workspace, print: fn(Str)) {
  Request { candidates, sent, .. } = request
  field = contest.run(candidates, sent, edit workspace, print)
  by_flips = Shortlist.by_flips(field, sent, candidates.size)
  report.print_by_flips(candidates, field, sent, by_flips, print)
  by_chance = rank_by_chance(request, field, candidates.size, edit workspace)
  if by_chance is some(outcome) { outcome.print(edit workspace, print) }
}

// The tables come first, but they have to wait for both rankings.
fn print_best(request: Request, top: Top, edit workspace: Workspace, print: fn(Str)) {
  Request { candidates, sent, .. } = request
  var tables = HeldTables.new()
  field = contest.run(candidates, sent, edit workspace, lines => tables.add(lines))
  by_flips = Shortlist.by_flips(field, sent, top)
  by_chance = rank_by_chance(request, field, top, edit workspace)

  chosen = shortlist.in_either(by_flips.rows, by_chance?.shown.rows else [])
  tables.print(chosen, candidates, sent, edit workspace, print)
  report.print_by_flips(candidates, field, sent, by_flips, print)
  if by_chance is some(outcome) { outcome.print(edit workspace, print) }
}

// Returns none if there's no error rate.
fn rank_by_chance(
  request: Request,
  field: Field,
  top: Size,
  edit workspace: Workspace,
) -> Outcome? {
  rate = try request.rate
  under = Conditions.new(rate, request.sent, workspace.capacity())
  kept = scoresheet.cells_to_keep(request.candidates)
  chance_contest.run(request.candidates, field, under, kept, top, edit workspace)
}

fn main() -> u8 {
  request = read_request() catch e {
    return match e {
      cli.Error(mistake) => cli.report(mistake)
      BadArgument(bad) =>
        io.report(2, system.unquoted_line("crcpick: \"{bad.argument}\": {bad.problem}"))
    }
  }

  var workspace = Workspace.new(request.memory, cores.count())
  if request.top is some(top) and top < request.candidates.size {
    print_best(request, top, edit workspace, lines => Console.print(lines))
  } else {
    print_all(request, edit workspace, lines => Console.print(lines))
  }

  0
}
