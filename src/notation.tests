fn complaint(text: Str) -> Text {
  _ = read_song(text) catch problem { return "{problem}" }
  "no complaint"
}

test "a note has the tempo that's written above it" {
  written = read_song("\u{feff}Title: Hush  now\r\ntempo: 90 # gently\nwon-\ntempo: 60\nder(2)")
  expect written.title?.text == "Hush now"
  expect written.notes.map(note => (note.beats.top, note.tempo.top)) == [(1, 90), (2, 60)]
}

expect complaint("la") == "line 1: put a line such as \"tempo: 90\" before the words"
expect complaint("\ntempo: 0") == "line 2: a tempo is the beats in a minute, as in \"tempo: 90\""
