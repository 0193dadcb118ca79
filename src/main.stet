import cli
import io
import system
import ./cues
import ./notation
import ./problem { Problem }
import ./screen
import ./show
import ./svg
import ./unfold

// Makes a sing-along animation from a song's syllables and their lengths.
data Options {
  song: cli.File?,  // the song, or standard input if it's left out
  out: cli.File?,  // where to save the animation, instead of printing it
  cues: Bool,  // write a cue sheet in plain text, instead of the SVG
  rows: screen.Rows = screen.default_rows,  // lines on a page; fewer give larger letters
  lead: Duration = 2s,  // how long before it's sung each line should be up
  max_notes: Size = unfold.default_max_notes,  // stop if the song unfolds to more notes than this
}

Options is cli.Cli { song as "SONG", out as "-o --out" }

type OutputIsSong {}

fn run(options: Options) {
  if options.song is some(song)
      and options.out is some(out)
      and io.is_same_file(song.path(), out.path()) {
    fail OutputIsSong {}
  }

  bytes = io.reader_or_stdin(options.song?.path()).read_all()
  text = bytes.utf8() else fail Problem { source_line: none, message: "the song isn't UTF-8 text" }
  written = notation.read_song(text)
  planned = show.plan(unfold.unfold(written, options.max_notes), options.rows, options.lead.ms())
  for line in planned.late_lines() {
    io.print_error("bouncing-dot: warning: {cues.warning(planned, line)}")
  }

  output = if options.cues { cues.sheet(planned) } else { svg.draw(written.title, planned) }
  io.save_or_print(options.out?.path(), add => add(output))
}

fn report(exit_code: u8, message: Str) -> u8 {
  io.report(exit_code, "bouncing-dot: {system.unquoted_line(message)}")
}

fn main() -> u8 {
  options = cli.read<Options>("bouncing-dot") catch e { return cli.report(e) }
  run(options) catch failure {
    return match failure {
      Problem(problem) => report(1, "{problem}")
      OutputIsSong(_) => report(2, "--out would overwrite the song")
      io.Error(error) => report(2, "{error}")
    }
  }

  0
}
