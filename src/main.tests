// These tests run the real main on a simulated machine.
import server/scenarios { CommandResult, read_file, run_command }

const hush = """
  title: Hush
  tempo: 60
  Hush, ba-by(2).
  """

fn with_tool(scene: fn()) {
  scenarios.run(main, autostart: false, files: [("hush.song", hush)], scene)
}

fn refusal(exit_code: u8, message: Str) -> CommandResult {
  CommandResult { exit_code, stderr: "bouncing-dot: {message}\n" }
}

test "the cue sheet says what happens when" with scenarios {
  sheet = """
    page 1
      0:00.000 to 0:10.200  Hush, baby.
        0:05.000  Hush,
        0:06.000  ba
        0:07.000  by.

    """
  with_tool(() => {
    expect run_command("hush.song --cues") == CommandResult { stdout: sheet }
  })
}

test "a line that can't be shown early enough is reported" with scenarios {
  quick = "tempo: 60\n[a]\nOne\n[b]\ntwo(1.5)\n[c]\nthree"
  with_tool(() => {
    late = run_command("--rows 2", input: quick)
    expect late.exit_code == 0 and late.stdout.contains("three")
    expect late.stderr
      == "bouncing-dot: warning: line 7: \"three\" at 0:07.500 is shown 1.5s ahead, not 2s\n"
    expect run_command("--rows 2 --lead 1.5s", input: quick).stderr == ""
    expect run_command("--rows 3 --lead 30s", input: quick).stderr == ""
  })
}

test "a mistake in the song exits with 1, and a missing file with 2" with scenarios {
  with_tool(() => {
    expect run_command("", input: "tempo: 60\nla ,")
      == refusal(1, "line 2: \",\" has a syllable with no letters")
    expect run_command("x") == refusal(2, "\"x\": no such file or folder")
  })
}

test "the animation is printed or saved, but never over the song" with scenarios {
  with_tool(() => {
    printed = run_command("hush.song").stdout
    expect printed.starts_with("<svg ") and printed.contains("<desc>Hush, baby.</desc>")
    expect printed.count("id=\"dot\"") == 1 and printed.count("class=\"count\"") == 3
    expect run_command("hush.song -o hush.svg") == CommandResult {}
    expect read_file("hush.svg") == printed

    expect run_command("hush.song -o ./hush.song") == refusal(2, "--out would overwrite the song")
    expect run_command("-o hush.svg", input: "") == refusal(1, "the song has nothing to sing")
    expect read_file("hush.song") == hush and read_file("hush.svg") == printed
  })
}

test "the song's words are escaped" with scenarios {
  with_tool(() => {
    printed = run_command("", input: "title: Me & you\ntempo: 60\nR&B").stdout
    expect printed.contains("<title>Me &amp; you</title>")
      and printed.contains("<desc>R&amp;B</desc>")
  })
}
