import cli
import io
import system
import ./cues
import ./lines
import ./notation
import ./problem { Problem }
import ./screen
import ./timeline
import ./unfold

// Makes a sing-along animation from a song's syllables and their lengths.
data Options {
  song: cli.File?,                             // the song, or standard input if it's left out
  rows: screen.Rows = screen.default_rows,     // lines on a page; fewer give larger letters
  max_notes: Size = unfold.default_max_notes,  // stop if the song unfolds to more notes than this
}

Options is cli.Cli { song as "SONG" }

fn run(options: Options) {
  bytes = io.reader_or_stdin(options.song?.path()).read_all()
  text = bytes.utf8() else fail Problem { source_line: none, message: "the song isn't UTF-8 text" }
  notes = unfold.unfold(notation.read_song(text), options.max_notes)
  syllables = timeline.time_notes(notes, 0)
  song_lines = lines.break_lines(syllables, screen.line_width(options.rows))
  io.write_stdout(cues.sheet(syllables, song_lines))
}

fn report(exit_code: u8, message: Str) -> u8 {
  io.report(exit_code, "bouncing-dot: {system.unquoted_line(message)}")
}

fn main() -> u8 {
  options = cli.read<Options>("bouncing-dot") catch e { return cli.report(e) }
  run(options) catch failure {
    return match failure {
      Problem(problem) => report(1, "{problem}")
      io.Error(error) => report(2, "{error}")
    }
  }

  0
}
