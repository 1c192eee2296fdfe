// These tests run the real main on a simulated machine.
import server/scenarios { CommandResult, run_command }

fn with_tool(scene: fn()) { scenarios.run(main, autostart: false, scene) }

fn refusal(message: Str) -> CommandResult {
  CommandResult { exit_code: 2, stderr: "crcpick: {message}\n" }
}

test "it prints where each candidate's protection drops" with scenarios {
  stdout = """
    4:0xF  x^4+x^3+x^2+x+1
    message bits  always caught  unknown  unnoticed  example
    1             4              -        5          0 1 2 3 4
    2-3           1              -        2          0 5

    Ranking, with the flips always caught at each length
    rank  polynomial  3 bits
    1     4:0xF       1

    """
  with_tool(() => {
    expect run_command("-l 3 koopman:0xF") == CommandResult { stdout }
  })
}

test "the memory cap decides how far it looks" with scenarios {
  with_tool(() => {
    expect run_command("-l 5000B 16:0x1021").stdout.contains("32752-40000   1              -  ")
    expect run_command("-l 5000B -m 3200 16:0x1021").stdout
      .contains("9986-40000    1              2-3")
  })
}

fn ranking_in(result: CommandResult) -> Text {
  result.stdout.cut_text("each length\n").1 else panic("there's no ranking")
}

test "it ranks the candidates for the traffic" with scenarios {
  with_tool(() => {
    expect ranking_in(run_command("-l 1,8B:9,200 8:0x07 8:0x1D koopman:0x97")) == """
      rank  polynomial  1 bit  64 bits  200 bits
      1     8:0x1D      4      2        2
      2     8:0x2F      5      3        1
      3     8:0x07      3      3        1

      """
  })
}

test "a rank that an unknown could change is marked" with scenarios {
  with_tool(() => {
    expect ranking_in(run_command("-l 200 -m 0 8:0x07 8:0x1D")) == """
      rank              polynomial  200 bits
      1 (could be 1-2)  8:0x07      at least 1
      1 (could be 1-2)  8:0x1D      at least 1

      """
  })
}

test "a bad argument is refused before anything is printed" with scenarios {
  with_tool(() => {
    expect run_command("-l 8 8:0x07 0x1021")
      == refusal(`"0x1021": write it as 16:0x1021, koopman:0x8810 or x^16+x^12+x^5+1`)
    expect run_command("-l 8,9:0 8:0x07")
      == refusal(`"9:0": a share is a whole number from 1 to 2^63-1, as in 64B:90`)
    expect run_command("-l 8 -m lots 8:0x07")
      == refusal(`"lots": a memory cap is a size in bytes, as in 4096, 500K, 64M or 2G`)
    expect run_command(each("8:0x07", "-l 8", "-l 8 -l 9 8:0x07", "-l 8, 8:0x07")).exit_code == 2
  })
}

test "every way to write the options gives the same report" with scenarios {
  with_tool(() => {
    usual = run_command("-l 200 -m 300 8:0x07 8:0x1D")
    expect usual.exit_code == 0 and usual != run_command("-l 200 8:0x07 8:0x1D")
    expect usual == run_command(
      each(
        "8:0x07 --memory 300 8:0x1D --lengths 200",
        "--lengths=200 -m300 8:0x07 8:0x1D",
        "-l 200 -m 300 -- 8:0x07 8:0x1D",
      )
    )
    expect run_command(
      each("8:0x07 -l", "-l -m 0 8:0x07", "-l 8 -m 0 -m 0 8:0x07", "-l 8 -x 1 8:0x07")
    ).exit_code == 2
  })
}

// Returns what the rate adds, after the usual report and a blank line.
fn added_by(rate: Str, arguments: Str) -> Text {
  result = run_command("{rate} {arguments}")
  expect result.exit_code == 0 and result.stderr == ""
  result.stdout.strip_prefix("{run_command(arguments).stdout}\n") else panic("the report changed")
}

test "a rate tells apart checks that catch as many flips" with scenarios {
  with_tool(() => {
    expect added_by("--error-rate 1e-6", "-l 32B 16:0x3827 16:0x1021 16:0x8005 16:0x0811 16:0x002B")
      == """
        Ranking at an error rate of 1e-6, with the chance of unnoticed damage
        rank  polynomial  all traffic  256 bits
        1     16:0x002B   1.81e-21     1.81e-21
        2     16:0x1021   6.59e-21     6.59e-21
        2     16:0x0811   6.59e-21     6.59e-21
        4     16:0x8005   1.93e-20     1.93e-20
        5     16:0x3827   1.58e-19     1.58e-19

        """
  })
}

test "shares count in the ranking by chance" with scenarios {
  with_tool(() => {
    expect added_by("-e 0.01", "-l 8B:1000000,30B:1 16:0x1021 16:0x3D65 16:0x5935") == """
      Ranking at an error rate of 0.01, with the chance of unnoticed damage
      rank  polynomial  all traffic  64 bits  240 bits
      1     16:0x3D65   5.20e-9      4.38e-9  8.23e-4
      2     16:0x5935   1.66e-8      1.66e-8  1.81e-6
      3     16:0x1021   7.60e-7      7.60e-7  5.27e-6

      """
  })
}

test "other shares give another order" with scenarios {
  with_tool(() => {
    expect added_by("-e 0.01", "-l 8B:1,30B:1000000 16:0x1021 16:0x3D65 16:0x5935") == """
      Ranking at an error rate of 0.01, with the chance of unnoticed damage
      rank  polynomial  all traffic  64 bits  240 bits
      1     16:0x5935   1.81e-6      1.66e-8  1.81e-6
      2     16:0x1021   5.27e-6      7.60e-7  5.27e-6
      3     16:0x3D65   8.23e-4      4.38e-9  8.23e-4

      """
  })
}

test "every number of flips counts" with scenarios {
  with_tool(() => {
    expect added_by("-e 0.5", "-l 4,6:3 1:0x1 3:0x3 8:0x07") == """
      Ranking at an error rate of 0.5, with the chance of unnoticed damage
      rank  polynomial  all traffic  4 bits   6 bits
      1     8:0x07      3.80e-3      3.67e-3  3.85e-3
      2     3:0x3       1.22e-1      1.18e-1  1.24e-1
      3     1:0x1       4.87e-1      4.69e-1  4.93e-1

      """
  })
}

test "a chance that's not worked out is bounded, and unsettles the ranks" with scenarios {
  with_tool(() => {
    expect added_by("--error-rate=2.5E-7", "-l 8B:9,32B 16:0x1021 40:0x0004820009") == """
      Ranking at an error rate of 2.5E-7, with the chance of unnoticed damage
      rank  polynomial       all traffic       64 bits           256 bits
      1     40:0x0004820009  at most 2.21e-29  at most 3.71e-31  at most 2.17e-28
      2     16:0x1021        3.15e-24          6.33e-25          2.58e-23

      """
    expect added_by("-e .5", "-m 0 -l 4 1:0x1 3:0x3") == """
      Ranking at an error rate of .5, with the chance of unnoticed damage
      rank              polynomial  all traffic      4 bits
      1 (could be 1-2)  1:0x1       at most 8.13e-1  at most 8.13e-1
      2 (could be 1-2)  3:0x3       at most 9.38e-1  at most 9.38e-1

      """
  })
}

test "a bad rate is refused, and so is a second" with scenarios {
  problem = "an error rate is a decimal number from 1e-18 to 0.5, as in 0.001 or 2.5e-7"
  with_tool(() => {
    bad = each("0.51", "0", "-0.1", "9e-19", "nan")
    expect run_command("-e {bad} -l 8B 8:0x07") == refusal("\"{bad}\": {problem}")
    expect run_command("-e 1e-6 --error-rate 1e-6 -l 8B 8:0x07")
      == refusal("--error-rate was given twice (see --help)")
    expect run_command("-l 8B 8:0x07 -e").exit_code == 2
  })
}

test "the help says what a rate assumes" with scenarios {
  with_tool(() => {
    expect run_command("--help").stdout.contains("independent flips, which bursts are not")
  })
}
