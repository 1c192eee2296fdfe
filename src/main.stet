// crcpick --lengths LENGTH[:SHARE],... [--memory SIZE] POLYNOMIAL...
import cli
import cores
import io
import settings
import system
import ./contest
import ./polynomial { Polynomial }
import ./report
import ./traffic { Messages }
import ./workspace { Workspace }

// Measures how many flipped bits a CRC always catches, and ranks candidate polynomials.
data Options {
  candidates: Candidates,  // as in 16:0x1021, koopman:0x8810 or x^16+x^12+x^5+1
  lengths: Text,  // in bits, or bytes with B, and each one's share of the traffic: 100,64B:9
  memory: Text = "64M",  // the cap on the search's tables
}

Options is cli.Cli {
  candidates as "POLYNOMIAL", lengths as "-l --lengths LIST", memory as "-m --memory SIZE"
}

type Candidates = List<Text> where it.size > 0
type BadArgument { argument: Text, problem: Text }

fn parse_candidate(argument: Str) -> Polynomial {
  Polynomial.parse(argument) catch e { fail BadArgument { argument, problem: e.message } }
}

fn parse_messages(argument: Str) -> Messages {
  Messages.parse(argument) catch e { fail BadArgument { argument, problem: e.message } }
}

fn parse_memory(argument: Str) -> Int {
  problem = "a memory cap is a size in bytes, as in 4096, 500K, 64M or 2G"
  settings.SizeBase.binary.parse_size(argument) else fail BadArgument { argument, problem }
}

fn run(options: Options) {
  candidates = options.candidates.map(argument => parse_candidate(argument))
  sent = options.lengths.split(',').list().map(argument => parse_messages(argument))
  var workspace = Workspace.new(parse_memory(options.memory), cores.count())
  field = contest.run(candidates, sent, edit workspace, lines => Console.print(lines))
  report.print_ranking(candidates, field, sent, lines => Console.print(lines))
}

fn main() -> u8 {
  options = cli.read<Options>("crcpick", reject_repeats: true) catch e { return cli.report(e) }
  run(options) catch e {
    return io.report(2, system.unquoted_line("crcpick: \"{e.argument}\": {e.problem}"))
  }

  0
}
