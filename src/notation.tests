import ./unfold

fn complaint(text: Str) -> Text {
  _ = read_song(text) catch problem { return "{problem}" }
  "no complaint"
}

test "a note has the tempo that's written above it" {
  written = read_song("\u{feff}Title: Hush  now\r\ntempo: 90 # gently\nwon-\ntempo: 60\nder(2)")
  expect written.title?.text == "Hush now"
  expect unfold.unfold(written).map(note => (note.beats.top, note.tempo.top)) == [(1, 90), (2, 60)]
}

expect complaint("la") == "line 1: put a line such as \"tempo: 90\" before the words"
expect complaint("\ntempo: 0") == "line 2: a tempo is the beats in a minute, as in \"tempo: 90\""
expect complaint("tempo: 90\n|: la\n|: la :|") == "line 2: this repeat has no :| to end it"
expect complaint("tempo: 90\nla :|") == "line 2: this :| has no |: to go back to"
expect complaint("tempo: 90\nla |: :|") == "line 2: this repeat is empty"

test "a word has to end before a repeat sign or the end of the song" {
  words = each("ba-", "ba- _", "ba-\n|: by :|", "|: ba- :| by")
  expect complaint("tempo: 90\n{words}") == "line 2: the word that stops at \"ba\" isn't finished"
}
