// These tests run the real main on a simulated machine.
import server/scenarios { CommandResult, run_command }

fn with_tool(scene: fn()) { scenarios.run(main, autostart: false, scene) }

fn refusal(message: Str) -> CommandResult {
  CommandResult { exit_code: 2, stderr: "crcpick: {message}\n" }
}

test "it names each candidate" with scenarios {
  with_tool(() => {
    expect run_command("koopman:0x83") == CommandResult { stdout: "8:0x07  x^8+x^2+x+1\n" }
  })
}

test "a bad argument is refused before anything is printed" with scenarios {
  with_tool(() => {
    expect run_command("8:0x07 0x1021")
      == refusal(`"0x1021": write it as 16:0x1021, koopman:0x8810 or x^16+x^12+x^5+1`)
  })
}
