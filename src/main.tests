// These tests run the real main on a simulated machine.
import server/scenarios { CommandResult, run_command }

fn with_tool(scene: fn()) { scenarios.run(main, autostart: false, scene) }

fn refusal(message: Str) -> CommandResult {
  CommandResult { exit_code: 2, stderr: "crcpick: {message}\n" }
}

test "it prints where each candidate's protection drops" with scenarios {
  stdout = """
    4:0xF  x^4+x^3+x^2+x+1
    message bits  always caught  unknown  unnoticed  example
    1             4              -        5          0 1 2 3 4
    2-3           1              -        2          0 5

    Ranking, with the flips always caught at each length
    rank  polynomial  3 bits
    1     4:0xF       1

    """
  with_tool(() => {
    expect run_command("-l 3 koopman:0xF") == CommandResult { stdout }
  })
}

test "the memory cap decides how far it looks" with scenarios {
  with_tool(() => {
    expect run_command("-l 5000B 16:0x1021").stdout.contains("32752-40000   1              -  ")
    expect run_command("-l 5000B -m 3200 16:0x1021").stdout
      .contains("9986-40000    1              2-3")
  })
}

fn ranking_in(result: CommandResult) -> Text {
  result.stdout.cut_text("each length\n").1 else panic("there's no ranking")
}

test "it ranks the candidates for the traffic" with scenarios {
  with_tool(() => {
    expect ranking_in(run_command("-l 1,8B:9,200 8:0x07 8:0x1D koopman:0x97")) == """
      rank  polynomial  1 bit  64 bits  200 bits
      1     8:0x1D      4      2        2
      2     8:0x2F      5      3        1
      3     8:0x07      3      3        1

      """
  })
}

test "a rank that an unknown could change is marked" with scenarios {
  with_tool(() => {
    expect ranking_in(run_command("-l 200 -m 0 8:0x07 8:0x1D")) == """
      rank              polynomial  200 bits
      1 (could be 1-2)  8:0x07      at least 1
      1 (could be 1-2)  8:0x1D      at least 1

      """
  })
}

test "a bad argument is refused before anything is printed" with scenarios {
  with_tool(() => {
    expect run_command("-l 8 8:0x07 0x1021")
      == refusal(`"0x1021": write it as 16:0x1021, koopman:0x8810 or x^16+x^12+x^5+1`)
    expect run_command("-l 8,9:0 8:0x07")
      == refusal(`"9:0": a share is a whole number from 1 to 2^63-1, as in 64B:90`)
    expect run_command("-l 8 -m lots 8:0x07")
      == refusal(`"lots": a memory cap is a size in bytes, as in 4096, 500K, 64M or 2G`)
    expect run_command(each("8:0x07", "-l 8", "-l 8 -l 9 8:0x07", "-l 8, 8:0x07")).exit_code == 2
  })
}

test "every way to write the options gives the same report" with scenarios {
  with_tool(() => {
    usual = run_command("-l 200 -m 300 8:0x07 8:0x1D")
    expect usual.exit_code == 0 and usual != run_command("-l 200 8:0x07 8:0x1D")
    expect usual == run_command(
      each(
        "8:0x07 --memory 300 8:0x1D --lengths 200",
        "--lengths=200 -m300 8:0x07 8:0x1D",
        "-l 200 -m 300 -- 8:0x07 8:0x1D",
      )
    )
    expect run_command(
      each("8:0x07 -l", "-l -m 0 8:0x07", "-l 8 -m 0 -m 0 8:0x07", "-l 8 -x 1 8:0x07")
    ).exit_code == 2
  })
}

// Returns what the rate adds, after the usual report and a blank line.
fn added_by(rate: Str, arguments: Str) -> Text {
  result = run_command("{rate} {arguments}")
  expect result.exit_code == 0 and result.stderr == ""
  result.stdout.strip_prefix("{run_command(arguments).stdout}\n") else panic("the report changed")
}

test "a rate tells apart checks that catch as many flips" with scenarios {
  with_tool(() => {
    expect added_by("--error-rate 1e-6", "-l 32B 16:0x3827 16:0x1021 16:0x8005 16:0x0811 16:0x002B")
      == """
        Ranking at an error rate of 1e-6, with the chance of unnoticed damage
        rank  polynomial  all traffic  256 bits
        1     16:0x002B   1.81e-21     1.81e-21
        2     16:0x1021   6.59e-21     6.59e-21
        2     16:0x0811   6.59e-21     6.59e-21
        4     16:0x8005   1.93e-20     1.93e-20
        5     16:0x3827   1.58e-19     1.58e-19

        """
  })
}

test "shares count in the ranking by chance" with scenarios {
  with_tool(() => {
    expect added_by("-e 0.01", "-l 8B:1000000,30B:1 16:0x1021 16:0x3D65 16:0x5935") == """
      Ranking at an error rate of 0.01, with the chance of unnoticed damage
      rank  polynomial  all traffic  64 bits  240 bits
      1     16:0x3D65   5.20e-9      4.38e-9  8.23e-4
      2     16:0x5935   1.66e-8      1.66e-8  1.81e-6
      3     16:0x1021   7.60e-7      7.60e-7  5.27e-6

      """
  })
}

test "other shares give another order" with scenarios {
  with_tool(() => {
    expect added_by("-e 0.01", "-l 8B:1,30B:1000000 16:0x1021 16:0x3D65 16:0x5935") == """
      Ranking at an error rate of 0.01, with the chance of unnoticed damage
      rank  polynomial  all traffic  64 bits  240 bits
      1     16:0x5935   1.81e-6      1.66e-8  1.81e-6
      2     16:0x1021   5.27e-6      7.60e-7  5.27e-6
      3     16:0x3D65   8.23e-4      4.38e-9  8.23e-4

      """
  })
}

test "every number of flips counts" with scenarios {
  with_tool(() => {
    expect added_by("-e 0.5", "-l 4,6:3 1:0x1 3:0x3 8:0x07") == """
      Ranking at an error rate of 0.5, with the chance of unnoticed damage
      rank  polynomial  all traffic  4 bits   6 bits
      1     8:0x07      3.80e-3      3.67e-3  3.85e-3
      2     3:0x3       1.22e-1      1.18e-1  1.24e-1
      3     1:0x1       4.87e-1      4.69e-1  4.93e-1

      """
  })
}

test "a chance that's not worked out is bounded, and unsettles the ranks" with scenarios {
  with_tool(() => {
    expect added_by("--error-rate=2.5E-7", "-l 8B:9,32B 16:0x1021 40:0x0004820009") == """
      Ranking at an error rate of 2.5E-7, with the chance of unnoticed damage
      rank  polynomial       all traffic       64 bits           256 bits
      1     40:0x0004820009  at most 2.21e-29  at most 3.71e-31  at most 2.17e-28
      2     16:0x1021        3.15e-24          6.33e-25          2.58e-23

      """
    expect added_by("-e .5", "-m 0 -l 4 1:0x1 3:0x3") == """
      Ranking at an error rate of .5, with the chance of unnoticed damage
      rank              polynomial  all traffic      4 bits
      1 (could be 1-2)  1:0x1       at most 8.13e-1  at most 8.13e-1
      2 (could be 1-2)  3:0x3       at most 9.38e-1  at most 9.38e-1

      """
  })
}

test "a bad rate is refused, and so is a second" with scenarios {
  problem = "an error rate is a decimal number from 1e-18 to 0.5, as in 0.001 or 2.5e-7"
  with_tool(() => {
    bad = each("0.51", "0", "-0.1", "9e-19", "nan")
    expect run_command("-e {bad} -l 8B 8:0x07") == refusal("\"{bad}\": {problem}")
    expect run_command("-e 1e-6 --error-rate 1e-6 -l 8B 8:0x07")
      == refusal("--error-rate was given twice (see --help)")
    expect run_command("-l 8B 8:0x07 -e").exit_code == 2
  })
}

test "the help says what a rate assumes" with scenarios {
  with_tool(() => {
    expect run_command("--help").stdout.contains("independent flips, which bursts are not")
  })
}

test "--top prints the first rows, and only their tables" with scenarios {
  stdout = """
    16:0x1021  x^16+x^12+x^5+1
    message bits  always caught  unknown  unnoticed  example
    1-240         3              -        4          0 4 11 16

    16:0x5935  x^16+x^14+x^12+x^11+x^8+x^5+x^4+x^2+1
    message bits  always caught  unknown  unnoticed  example
    1-3           8              -        9          0 2 4 5 8 11 12 14 16
    4-8           7              -        8          0 1 5 9 10 14 18 19
    9-10          6              -        7          0 3 10 11 15 16 24
    11-35         5              -        6          0 2 3 23 24 26
    36-240        4              -        5          0 7 15 45 51

    Ranking, with the flips always caught at each length
    rank  polynomial  64 bits  240 bits
    1     16:0x5935   4        4
    2     16:0x1021   3        3
    and 1 more

    """
  with_tool(() => {
    expect run_command("--top 2 -l 8B:90,30B:10 16:0x1021 16:0x3D65 16:0x5935")
      == CommandResult { stdout }
  })
}

test "each ranking has its own first rows, and both get their tables" with scenarios {
  stdout = """
    16:0x3D65  x^16+x^13+x^12+x^11+x^10+x^8+x^6+x^5+x^2+1
    message bits  always caught  unknown  unnoticed  example
    1-4           9              -        10         0 3 4 5 6 8 10 11 14 16
    5-6           7              -        8          0 1 3 4 16 17 18 20
    7-135         5              -        6          0 6 16 18 21 22
    136-240       1              -        2          0 151

    16:0x5935  x^16+x^14+x^12+x^11+x^8+x^5+x^4+x^2+1
    message bits  always caught  unknown  unnoticed  example
    1-3           8              -        9          0 2 4 5 8 11 12 14 16
    4-8           7              -        8          0 1 5 9 10 14 18 19
    9-10          6              -        7          0 3 10 11 15 16 24
    11-35         5              -        6          0 2 3 23 24 26
    36-240        4              -        5          0 7 15 45 51

    Ranking, with the flips always caught at each length
    rank  polynomial  64 bits  240 bits
    1     16:0x5935   4        4
    and 2 more

    Ranking at an error rate of 0.01, with the chance of unnoticed damage
    rank  polynomial  all traffic  64 bits  240 bits
    1     16:0x3D65   5.20e-9      4.38e-9  8.23e-4
    and 2 more

    """
  with_tool(() => {
    expect run_command("-t 1 -e 0.01 -l 8B:1000000,30B:1 16:0x1021 16:0x3D65 16:0x5935")
      == CommandResult { stdout }
  })
}

test "--top cuts a tie, and says how many more share it" with scenarios {
  stdout = """
    16:0x1021  x^16+x^12+x^5+1
    message bits  always caught  unknown  unnoticed  example
    1-256         3              -        4          0 4 11 16

    16:0x8005  x^16+x^15+x^2+1
    message bits  always caught  unknown  unnoticed  example
    1-256         3              -        4          0 1 14 16

    Ranking, with the flips always caught at each length
    rank  polynomial  256 bits
    1     16:0x1021   3
    1     16:0x8005   3
    and 4 more, 1 of them tied at rank 1

    """
  with_tool(() => {
    expect run_command("-t 2 -l 32B 16:0x1021 16:0x3D65 16:0x8005 16:0x5935 16:0x0589 16:0x8BB7")
      == CommandResult { stdout }
  })
}

test "one ranking may be cut in a tie and the other not" with scenarios {
  stdout = """
    8:0x07  x^8+x^2+x+1
    message bits  always caught  unknown  unnoticed  example
    1-64          3              -        4          0 6 7 8

    8:0x2F  x^8+x^5+x^3+x^2+x+1
    message bits  always caught  unknown  unnoticed  example
    1-3           5              -        6          0 3 5 6 7 8
    4-64          3              -        4          0 2 8 11

    8:0x31  x^8+x^5+x^4+1
    message bits  always caught  unknown  unnoticed  example
    1-64          3              -        4          0 3 4 8

    8:0x49  x^8+x^6+x^3+1
    message bits  always caught  unknown  unnoticed  example
    1-64          3              -        4          0 2 5 8

    Ranking, with the flips always caught at each length
    rank  polynomial  16 bits  64 bits
    1     8:0x07      3        3
    1     8:0x2F      3        3
    1     8:0x31      3        3
    and 5 more, 3 of them tied at rank 1

    Ranking at an error rate of 1e-4, with the chance of unnoticed damage
    rank  polynomial  all traffic  16 bits   64 bits
    1     8:0x2F      2.10e-13     6.99e-15  8.16e-13
    1     8:0x31      2.10e-13     7.99e-15  8.13e-13
    1     8:0x49      2.10e-13     8.19e-15  8.15e-13
    and 5 more

    """
  with_tool(() => {
    expect run_command(
      "--top 3 -e 1e-4 -l 2B:3,8B 8:0x07 8:0x1D 8:0x2F 8:0x31 8:0x39 8:0x49 8:0x9B 8:0xD5"
    ) == CommandResult { stdout }
  })
}

test "a repeated candidate counts as two, and one that's left out widens nothing" with scenarios {
  stdout = """
    16:0x1021  x^16+x^12+x^5+1
    message bits  always caught  unknown  unnoticed  example
    1-32          3              -        4          0 4 11 16

    Ranking, with the flips always caught at each length
    rank  polynomial  32 bits
    1     16:0x1021   3
    and 3 more, 2 of them tied at rank 1

    """
  with_tool(() => {
    expect run_command("-t 1 -l 4B 24:0x000001 16:0x1021 8:0x07 16:0x1021")
      == CommandResult { stdout }
  })
}

test "--top names a candidate that its unknowns could put first" with scenarios {
  stdout = """
    16:0x3D65  x^16+x^13+x^12+x^11+x^10+x^8+x^6+x^5+x^2+1
    message bits  always caught  unknown  unnoticed  example
    1-4           9              -        10         0 3 4 5 6 8 10 11 14 16
    5-6           7              -        8          0 1 3 4 16 17 18 20
    7-45          5              -        6          0 6 16 18 21 22
    46-128        3              4-5      6          0 6 16 18 21 22

    Ranking, with the flips always caught at each length
    rank  polynomial  128 bits
    1     16:0x3D65   at least 3
    and 1 more
    unknowns leave 1 of them in the running: 16:0x8BB7

    """
  with_tool(() => {
    expect run_command("-t 1 -m 4K -l 16B 16:0x8BB7 16:0x3D65") == CommandResult { stdout }
  })
}

test "it names the first three, and a repeat counts as two" with scenarios {
  stdout = """
    8:0x07  x^8+x^2+x+1
    message bits  always caught  unknown  unnoticed  example
    1-5           3              -        4          0 6 7 8
    6-12000       1              2-3      4          0 6 7 8

    Ranking, with the flips always caught at each length
    rank              polynomial  12,000 bits
    1 (could be 1-5)  8:0x07      at least 1
    and 4 more, 4 of them tied at rank 1
    unknowns leave 4 of them in the running: 16:0x1021 32:0x04C11DB7 24:0x864CFB ...

    """
  with_tool(() => {
    expect run_command("-t 1 -m 0 -l 1500B 8:0x07 16:0x1021 32:0x04C11DB7 24:0x864CFB 16:0x1021")
      == CommandResult { stdout }
  })
}

test "a tie alone doesn't keep a candidate in the running, and nor do unknowns alone"
    with scenarios {
  stdout = """
    16:0x1021  x^16+x^12+x^5+1
    message bits  always caught  unknown  unnoticed  example
    1-256         3              -        4          0 4 11 16

    16:0x8005  x^16+x^15+x^2+1
    message bits  always caught  unknown  unnoticed  example
    1-256         3              -        4          0 1 14 16

    Ranking, with the flips always caught at each length
    rank              polynomial  32 bits  256 bits
    1 (could be 1-3)  16:0x1021   3        3
    1 (could be 1-3)  16:0x8005   3        3
    and 5 more, 2 of them tied at rank 1
    unknowns leave 2 of them in the running: 24:0x864CFB 16:0x8BB7

    """
  with_tool(() => {
    expect run_command(
      "-t 2 -m 2K -l 4B,32B 16:0x1021 16:0x8005 12:0x80F 16:0x8BB7 24:0x864CFB 8:0x07 16:0x3D65"
    ) == CommandResult { stdout }
  })
}

test "--top with room for every candidate cuts nothing" with scenarios {
  stdout = """
    8:0x07  x^8+x^2+x+1
    message bits  always caught  unknown  unnoticed  example
    1-8           3              -        4          0 6 7 8

    5:0x05  x^5+x^2+1
    message bits  always caught  unknown  unnoticed  example
    1-8           2              -        3          0 3 5

    Ranking, with the flips always caught at each length
    rank  polynomial  8 bits
    1     8:0x07      3
    2     5:0x05      2

    """
  with_tool(() => {
    expect run_command("--top 1000000 -l 1B 8:0x07 5:0x05") == CommandResult { stdout }
  })
}

test "every way to write --top gives the same report" with scenarios {
  with_tool(() => {
    rest = "-e 0.1 -l 9 8:0x07 5:0x05 3:0x3"
    expect run_command("{each("--top=2", "-t2", "-t 002")} {rest}") == run_command("-t 2 {rest}")
    expect run_command("-t 3 {rest}") == run_command(rest)
  })
}

test "a bad number of rows is refused" with scenarios {
  problem = "the number of rows to show is a whole number from 1 to 1000000, in digits alone"
  with_tool(() => {
    bad = each(
      "0",
      "1000001",
      "18446744073709551617",
      "-1",
      "+1",
      "1.0",
      "1e3",
      "1,000",
      "1_0",
      "x",
    )
    expect run_command("--top {bad} -l 8B 16:0x1021") == refusal("\"{bad}\": {problem}")
  })
}

test "--top is given once, with a value" with scenarios {
  with_tool(() => {
    expect run_command("-t 1 --top 2 -l 8B 16:0x1021")
      == refusal("--top was given twice (see --help)")
    expect run_command(each("-l 8B 16:0x1021 -t", "--top= -l 8B 16:0x1021")).exit_code == 2
  })
}

test "the help explains --top" with scenarios {
  with_tool(() => {
    expect run_command("--help").stdout.contains("print only the first N rows of each ranking")
    expect run_command("--help").stdout.contains("in the running")
  })
}

test "each spelling of a polynomial is printed in the usual one" with scenarios {
  stdout = """
    8:0x07  x^8+x^2+x+1
    message bits  always caught  unknown  unnoticed  example
    1-119         3              -        4          0 6 7 8
    120-200       1              -        2          0 127

    8:0x2F  x^8+x^5+x^3+x^2+x+1
    message bits  always caught  unknown  unnoticed  example
    1-3           5              -        6          0 3 5 6 7 8
    4-119         3              -        4          0 2 8 11
    120-200       1              -        2          0 127

    8:0x1D  x^8+x^4+x^3+x^2+1
    message bits  always caught  unknown  unnoticed  example
    1-6           4              -        5          0 4 5 6 8
    7-13          3              -        4          0 10 13 14
    14-200        2              -        3          0 11 21

    Ranking, with the flips always caught at each length
    rank  polynomial  1 bit  64 bits  200 bits
    1     8:0x1D      4      2        2
    2     8:0x2F      5      3        1
    3     8:0x07      3      3        1

    """
  with_tool(() => {
    expect run_command("-l 1,8B:9,200 8:0x7 koopman:0x97 '1 + x^2 + x^3 + x^4 + x^8'")
      == CommandResult { stdout }
  })
}

test "a comma always separates lengths, and options may follow a candidate" with scenarios {
  stdout = """
    16:0x1021  x^16+x^12+x^5+1
    message bits  always caught  unknown  unnoticed  example
    1-1009        3              -        4          0 4 11 16
    1010-4000     1              2-3      4          0 4 11 16

    8:0x07  x^8+x^2+x+1
    message bits  always caught  unknown  unnoticed  example
    1-119         3              -        4          0 6 7 8
    120-4000      1              -        2          0 127

    Ranking, with the flips always caught at each length
    rank              polynomial  1 bit  4,000 bits
    1                 16:0x1021   3      at least 1
    1 (could be 1-2)  8:0x07      3      1

    """
  with_tool(() => {
    expect run_command("16:0x1021 --lengths=1,500B -m1K -- 8:0x07") == CommandResult { stdout }
  })
}

test "the longest message, with the narrowest check and the widest" with scenarios {
  stdout = """
    1:0x1  x+1
    message bits           always caught  unknown  unnoticed  example
    1-1152921504606846976  1              -        2          0 1

    64:0xFFFFFFFFFFFFFFFF  x^64+x^63+x^62+x^61+x^60+x^59+x^58+x^57+x^56+x^55+x^54+x^53+x^52+x^51+x^50+x^49+x^48+x^47+x^46+x^45+x^44+x^43+x^42+x^41+x^40+x^39+x^38+x^37+x^36+x^35+x^34+x^33+x^32+x^31+x^30+x^29+x^28+x^27+x^26+x^25+x^24+x^23+x^22+x^21+x^20+x^19+x^18+x^17+x^16+x^15+x^14+x^13+x^12+x^11+x^10+x^9+x^8+x^7+x^6+x^5+x^4+x^3+x^2+x+1
    message bits           always caught  unknown  unnoticed  example
    1                      64             -        65         0 1 2 3 4 5 6 7 8 9 10 11 12 13 14 15 16 17 18 19 20 21 22 23 24 25 26 27 28 29 30 31 32 33 34 35 36 37 38 39 40 41 42 43 44 45 46 47 48 49 50 51 52 53 54 55 56 57 58 59 60 61 62 63 64
    2-1152921504606846976  1              -        2          0 65

    7:0x03  x^7+x+1
    message bits             always caught  unknown  unnoticed  example
    1-120                    2              -        3          0 6 7
    121-1152921504606846976  1              -        2          0 127

    Ranking, with the flips always caught at each length
    rank  polynomial             1,152,921,504,606,846,976 bits
    1     1:0x1                  1
    1     64:0xFFFFFFFFFFFFFFFF  1
    1     7:0x03                 1

    """
  with_tool(() => {
    expect run_command("-l 1152921504606846976 x+1 64:0xFFFFFFFFFFFFFFFF x^7+x+1")
      == CommandResult { stdout }
  })
}

test "a cap may have room for one short message's chance, and not for the next" with scenarios {
  stdout = """
    32:0x04C11DB7  x^32+x^26+x^23+x^22+x^16+x^12+x^11+x^10+x^8+x^7+x^5+x^4+x^2+x+1
    message bits  always caught  unknown  unnoticed  example
    1-10          14             -        15         0 6 9 10 16 20 21 22 24 25 27 28 30 31 32
    11-12         11             -        12         0 12 16 18 21 24 29 34 35 37 39 42
    13-17         10             -        11         0 1 3 7 9 12 13 28 37 39 44
    18-24         2              3-10     11         0 1 3 7 9 12 13 28 37 39 44

    Ranking, with the flips always caught at each length
    rank  polynomial     16 bits  24 bits
    1     32:0x04C11DB7  10       at least 2

    Ranking at an error rate of 1e-6, with the chance of unnoticed damage
    rank  polynomial     all traffic       16 bits   24 bits
    1     32:0x04C11DB7  at most 1.39e-14  4.00e-66  at most 2.78e-14

    """
  with_tool(() => {
    expect run_command("-m 1416 -e 1e-6 -l 2B,3B 32:0x04C11DB7") == CommandResult { stdout }
  })
}

test "repeats keep their rows and columns in both cut rankings" with scenarios {
  stdout = """
    24:0x864CFB  x^24+x^23+x^18+x^17+x^14+x^11+x^10+x^7+x^6+x^5+x^4+x^3+x+1
    message bits  always caught  unknown  unnoticed  example
    1             13             -        14         0 1 6 7 10 13 14 17 18 19 20 21 23 24
    2-3           11             -        12         0 2 6 8 10 11 13 15 17 22 23 25
    4-9           9              -        10         0 4 6 11 12 19 22 23 24 27
    10-18         7              -        8          0 5 14 19 21 29 30 33
    19-191        5              6-7      8          0 5 14 19 21 29 30 33
    192-256       3              4-7      8          0 5 14 19 21 29 30 33

    24:0x864CFB  x^24+x^23+x^18+x^17+x^14+x^11+x^10+x^7+x^6+x^5+x^4+x^3+x+1
    message bits  always caught  unknown  unnoticed  example
    1             13             -        14         0 1 6 7 10 13 14 17 18 19 20 21 23 24
    2-3           11             -        12         0 2 6 8 10 11 13 15 17 22 23 25
    4-9           9              -        10         0 4 6 11 12 19 22 23 24 27
    10-18         7              -        8          0 5 14 19 21 29 30 33
    19-191        5              6-7      8          0 5 14 19 21 29 30 33
    192-256       3              4-7      8          0 5 14 19 21 29 30 33

    Ranking, with the flips always caught at each length
    rank              polynomial   16 bits  256 bits    16 bits
    1 (could be 1-4)  24:0x864CFB  7        at least 3  7
    1 (could be 1-4)  24:0x864CFB  7        at least 3  7
    and 6 more
    unknowns leave 2 of them in the running: 40:0x0004820009 21:0x102899

    Ranking at an error rate of 1e-4, with the chance of unnoticed damage
    rank              polynomial   all traffic  16 bits   256 bits  16 bits
    1 (could be 1-2)  24:0x864CFB  1.42e-20     8.98e-32  7.07e-20  8.98e-32
    1 (could be 1-2)  24:0x864CFB  1.42e-20     8.98e-32  7.07e-20  8.98e-32
    and 6 more
    unknowns leave 1 of them in the running: 40:0x0004820009

    """
  with_tool(() => {
    expect run_command(
      "-t 2 -m 12K -e 1e-4 -l 16:3,32B,2B 8:0x07 24:0x864CFB 40:0x0004820009 16:0x1021 24:0x864CFB 16:0x0811 21:0x102899 8:0x07"
    ) == CommandResult { stdout }
  })
}

test "a chance that equals a figure gets the next one up" with scenarios {
  stdout = """
    1:0x1  x+1
    message bits  always caught  unknown  unnoticed  example
    1             1              -        2          0 1

    Ranking, with the flips always caught at each length
    rank  polynomial  1 bit
    1     1:0x1       1

    Ranking at an error rate of 0.1, with the chance of unnoticed damage
    rank  polynomial  all traffic  1 bit
    1     1:0x1       1.01e-2      1.01e-2

    """
  with_tool(() => {
    expect run_command("-e 0.1 -l 1 1:0x1") == CommandResult { stdout }
  })
}

test "a bare number is refused as a polynomial, and so is one with no +1 term" with scenarios {
  with_tool(() => {
    expect run_command("-l 8B 16:0x1021 0x8005")
      == refusal(`"0x8005": write it as 16:0x1021, koopman:0x8810 or x^16+x^12+x^5+1`)
    expect run_command("-l 8B 16:0x8408")
      == refusal(`"16:0x8408": it has no +1 term, so its lowest bit has to be set`)
  })
}
