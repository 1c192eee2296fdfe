// These tests run the real main on a simulated machine.
import server/scenarios { CommandResult, run_command }

fn with_tool(scene: fn()) { scenarios.run(main, autostart: false, scene) }

fn refusal(message: Str) -> CommandResult {
  CommandResult { exit_code: 2, stderr: "crcpick: {message}\n" }
}

test "it prints where each candidate's protection drops" with scenarios {
  stdout = """
    4:0xF  x^4+x^3+x^2+x+1
    message bits  always caught  unknown  unnoticed  example
    1             4              -        5          0 1 2 3 4
    2-3           1              -        2          0 5

    Ranking, with the flips always caught at each length
    rank  polynomial  3 bits
    1     4:0xF       1

    """
  with_tool(() => {
    expect run_command("-l 3 koopman:0xF") == CommandResult { stdout }
  })
}

test "the memory cap decides how far it looks" with scenarios {
  with_tool(() => {
    expect run_command("-l 5000B 16:0x1021").stdout.contains("32752-40000   1              -  ")
    expect run_command("-l 5000B -m 3200 16:0x1021").stdout
      .contains("9986-40000    1              2-3")
  })
}

fn ranking_in(result: CommandResult) -> Text {
  result.stdout.cut_text("each length\n").1 else panic("there's no ranking")
}

test "it ranks the candidates for the traffic" with scenarios {
  with_tool(() => {
    expect ranking_in(run_command("-l 1,8B:9,200 8:0x07 8:0x1D koopman:0x97")) == """
      rank  polynomial  1 bit  64 bits  200 bits
      1     8:0x1D      4      2        2
      2     8:0x2F      5      3        1
      3     8:0x07      3      3        1

      """
  })
}

test "a rank that an unknown could change is marked" with scenarios {
  with_tool(() => {
    expect ranking_in(run_command("-l 200 -m 0 8:0x07 8:0x1D")) == """
      rank              polynomial  200 bits
      1 (could be 1-2)  8:0x07      at least 1
      1 (could be 1-2)  8:0x1D      at least 1

      """
  })
}

test "a bad argument is refused before anything is printed" with scenarios {
  with_tool(() => {
    expect run_command("-l 8 8:0x07 0x1021")
      == refusal(`"0x1021": write it as 16:0x1021, koopman:0x8810 or x^16+x^12+x^5+1`)
    expect run_command("-l 8,9:0 8:0x07")
      == refusal(`"9:0": a share is a whole number from 1 to 2^63-1, as in 64B:90`)
    expect run_command("-l 8 -m lots 8:0x07")
      == refusal(`"lots": a memory cap is a size in bytes, as in 4096, 500K, 64M or 2G`)
    expect run_command(each("8:0x07", "-l 8", "-l 8 -l 9 8:0x07", "-l 8, 8:0x07")).exit_code == 2
  })
}

test "every way to write the options gives the same report" with scenarios {
  with_tool(() => {
    usual = run_command("-l 200 -m 300 8:0x07 8:0x1D")
    expect usual.exit_code == 0 and usual != run_command("-l 200 8:0x07 8:0x1D")
    expect usual == run_command(
      each(
        "8:0x07 --memory 300 8:0x1D --lengths 200",
        "--lengths=200 -m300 8:0x07 8:0x1D",
        "-l 200 -m 300 -- 8:0x07 8:0x1D",
      )
    )
    expect run_command(
      each("8:0x07 -l", "-l -m 0 8:0x07", "-l 8 -m 0 -m 0 8:0x07", "-l 8 -x 1 8:0x07")
    ).exit_code == 2
  })
}
