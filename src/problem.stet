// What's wrong with a song, worded for the person who typed it.

// A reason to refuse the song, or else to warn of it.
pub data Problem { source_line: Int?, message: Text }

pub Problem is Shown {
  fn text(self) -> Text {
    if @source_line is some(line) { "line {line}: {@message}" } else { @message }
  }
}

// A reason to refuse the song, found by code that doesn't know which line it's reading.
pub data Mistake { message: Text }

pub fn Mistake.at(self, source_line: Int) -> Problem { Problem { source_line, message: @message } }
