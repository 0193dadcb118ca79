// Runs the real main on a simulated machine, for the tests of the whole program.
import server/scenarios { CommandResult, read_file_bytes, run_command, write_file }
import ./main

// Each machine starts with this in hush.song.
pub const hush = """
  title: Hush
  tempo: 60
  Hush, ba-by(2).
  """

pub fn with_tool(scene: fn()) {
  scenarios.run(main.main, autostart: false, files: [("hush.song", hush)], scene)
}

pub fn refusal(exit_code: u8, message: Str) -> CommandResult {
  CommandResult { exit_code, stderr: "bouncing-dot: {message}\n" }
}

pub fn warned(messages: [Text]) -> Text {
  messages.map(message => "bouncing-dot: warning: {message}\n").join("")
}

pub const no_tune =
  "nothing that's sung has a tune, so there's no sound. Add a line such as \"tune: C D E\""

pub fn saved(name: Str) -> List<u8> { read_file_bytes(name) else panic("nothing was saved") }

// The song is given on standard input, and then as a file.
pub fn expect_sheet(song: Str, sheet: Str, warnings: [Text] = [], options: Str = "") {
  expected = CommandResult { stdout: sheet, stderr: warned(warnings) }
  with_tool(() => {
    expect run_command("--cues {options}", input: song) == expected
    write_file("given.song", song)
    expect run_command("given.song --cues {options}") == expected
  })
}
