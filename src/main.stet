import cli
import io
import system
import ./cues
import ./notation
import ./problem { Problem }
import ./screen
import ./show
import ./unfold

// Makes a sing-along animation from a song's syllables and their lengths.
data Options {
  song: cli.File?,                             // the song, or standard input if it's left out
  rows: screen.Rows = screen.default_rows,     // lines on a page; fewer give larger letters
  lead: Duration = 2s,                         // how long before it's sung each line should be up
  max_notes: Size = unfold.default_max_notes,  // stop if the song unfolds to more notes than this
}

Options is cli.Cli { song as "SONG" }

fn run(options: Options) {
  bytes = io.reader_or_stdin(options.song?.path()).read_all()
  text = bytes.utf8() else fail Problem { source_line: none, message: "the song isn't UTF-8 text" }
  notes = unfold.unfold(notation.read_song(text), options.max_notes)
  planned = show.plan(notes, options.rows, options.lead.ms())
  for line in planned.late_lines() {
    io.print_error("bouncing-dot: warning: {cues.warning(planned, line)}")
  }

  io.write_stdout(cues.sheet(planned))
}

fn report(exit_code: u8, message: Str) -> u8 {
  io.report(exit_code, "bouncing-dot: {system.unquoted_line(message)}")
}

fn main() -> u8 {
  options = cli.read<Options>("bouncing-dot") catch e { return cli.report(e) }
  run(options) catch failure {
    return match failure {
      Problem(problem) => report(1, "{problem}")
      io.Error(error) => report(2, "{error}")
    }
  }

  0
}
