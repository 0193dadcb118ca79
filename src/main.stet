import cli
import io
import system
import ./cues
import ./notation
import ./problem { Problem }
import ./screen
import ./show { Show }
import ./slips
import ./song { Song }
import ./soundtrack
import ./svg
import ./timeline
import ./unfold
import ./wav

// Makes a sing-along animation from a song's syllables and their lengths.
data Options {
  song: cli.File?,  // the song, or standard input if it's left out
  out: cli.File?,  // where to save the animation, instead of printing it
  cues: Bool,  // write a cue sheet in plain text, instead of the SVG
  wav: Bool,  // write the tune as a WAV, instead of the SVG
  sound: Bool,  // put that sound inside the SVG, to start on a click
  rows: screen.Rows = screen.default_rows,  // lines on a page; fewer give larger letters
  lead: Duration = 2s,  // how long before it's sung each line should be up
  max_notes: Size = unfold.default_max_notes,  // stop if the song unfolds to more notes than this
}
  where [cues, wav, sound].count(is_chosen => is_chosen) <= 1,
    "choose just one of --cues, --wav and --sound"

Options is cli.Cli { song as "SONG", out as "-o --out" }

type OutputIsSong {}

spec fn is_as_asked(planned: Show, written: Song, options: Options) -> Bool {
  planned.rows == options.rows
    and planned.lead == options.lead.ms()
    and timeline.keeps_time(planned.syllables, unfold.as_sung(written), max(planned.lead, 5000))
}

// It's a show of the song that was read, and its likely slips and late lines have been reported.
spec fn is_ready_to_write(planned: Show, options: Options) -> Bool {
  last notation.read_song returned parsed
    and is_as_asked(planned, parsed, options)
    and warn_of_slips(parsed) called
    and warn_of_late_lines(planned) called
}

fn run(options: Options) {
  claim before svg.draw(_, drawn, _) { is_ready_to_write(drawn, options) }
  claim before cues.sheet(listed) { is_ready_to_write(listed, options) }
  claim before wav.record(recorded) {
    last soundtrack.plan(heard) returned recorded and is_ready_to_write(heard, options)
  }

  if would_overwrite_song(options) { fail OutputIsSong {} }

  bytes = io.reader_or_stdin(options.song?.path()).read_all()
  text = bytes.utf8() else fail Problem { source_line: none, message: "the song isn't UTF-8 text" }
  written = notation.read_song(text)
  planned = show.plan(unfold.unfold(written, options.max_notes), options.rows, options.lead.ms())

  // This comes before the warnings, since a song that's refused gets none.
  sound = if options.wav or options.sound { some(soundtrack.plan(planned)) } else { none }
  warn_of_slips(written)
  warn_of_late_lines(planned)

  output = match sound {
    some(track) if options.wav => wav.record(track)
    some(track) => svg.draw(written.title, planned, wav.record(track)).into_bytes()
    none if options.cues => cues.sheet(planned).into_bytes()
    none => svg.draw(written.title, planned).into_bytes()
  }

  io.save_or_print(options.out?.path(), add => add(output))
}

fn would_overwrite_song(options: Options) -> Bool {
  out = options.out else return false
  if options.song is some(source) { return io.is_same_file(source.path(), out.path()) }
  :ok(redirected) = Stdin.stat_file() else return false
  io.stat(out.path()) is some(existing) and existing.is_same_file(redirected)
}

fn warn_of_slips(written: Song) {
  claim every slip in slips.find(written) { warn(slip) called }

  for slip in slips.find(written) { warn(slip) }
}

fn warn_of_late_lines(planned: Show) {
  claim io.print_error.calls.size == planned.late_lines().size
  claim every late in planned.late_lines() { cues.warning(planned, late) called }

  for line in planned.late_lines() { warn(cues.warning(planned, line)) }
}

fn warn(problem: Problem) {
  claim io.print_error called

  io.print_error("bouncing-dot: warning: {problem}")
}

fn report(exit_code: u8, message: Str) -> u8 {
  io.report(exit_code, "bouncing-dot: {system.unquoted_line(message)}")
}

fn main() -> u8 {
  options = cli.read<Options>("bouncing-dot") catch e { return cli.report(e) }
  run(options) catch failure {
    return match failure {
      Problem(problem) => report(1, "{problem}")
      OutputIsSong(_) => report(2, "--out would overwrite the song")
      io.Error(error) => report(2, "{error}")
    }
  }

  0
}
