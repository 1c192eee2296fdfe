// crcpick POLYNOMIAL...
import cli
import io
import system
import ./polynomial { Polynomial }

// Measures how many flipped bits a CRC always catches, and ranks candidate polynomials.
data Options {
  candidates: Candidates,  // as in 16:0x1021, koopman:0x8810 or x^16+x^12+x^5+1
}

Options is cli.Cli { candidates as "POLYNOMIAL" }

type Candidates = List<Text> where it.size > 0
type BadArgument { argument: Text, problem: Text }

fn parse_candidate(argument: Str) -> Polynomial {
  Polynomial.parse(argument) catch e { fail BadArgument { argument, problem: e.message } }
}

fn run(options: Options) {
  for candidate in options.candidates.map(argument => parse_candidate(argument)) {
    Console.print("{candidate.name()}  {candidate.formula()}")
  }
}

fn main() -> u8 {
  options = cli.read<Options>("crcpick") catch e { return cli.report(e) }
  run(options) catch e {
    return io.report(2, system.unquoted_line("crcpick: \"{e.argument}\": {e.problem}"))
  }

  0
}
