// A mistake in the song's file, worded for the person who typed it.
pub data Problem { source_line: Int?, message: Text }

pub Problem is Shown {
  fn text(self) -> Text {
    if @source_line is some(line) { "line {line}: {@message}" } else { @message }
  }
}
