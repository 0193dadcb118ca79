// These tests run the real main on a simulated machine.
import server/scenarios { CommandResult, run_command }

const hush = """
  title: Hush
  tempo: 60
  Hush, ba-by(2).
  """

fn with_tool(scene: fn()) {
  scenarios.run(main, autostart: false, files: [("hush.song", hush)], scene)
}

fn refusal(exit_code: u8, message: Str) -> CommandResult {
  CommandResult { exit_code, stderr: "bouncing-dot: {message}\n" }
}

test "the cue sheet says what happens when" with scenarios {
  with_tool(() => {
    expect run_command("hush.song")
      == CommandResult { stdout: "Hush, baby.\n  0:00.000 Hush,\n  0:01.000 ba\n  0:02.000 by.\n" }
  })
}

test "a mistake in the song exits with 1, and a missing file with 2" with scenarios {
  with_tool(() => {
    expect run_command("", input: "tempo: 60\nla ,")
      == refusal(1, "line 2: \",\" has a syllable with no letters")
    expect run_command("x") == refusal(2, "\"x\": no such file or folder")
  })
}
