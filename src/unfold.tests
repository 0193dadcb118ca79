import ./samples

fn sung(words: Str, max_notes: Size = 1000) -> Text {
  notes = samples.notes(words, max_notes)
  notes.map(note => note.lyric?.lettering.text else "_").join(" ")
}

expect sung("a |: b _ :| c") == "a b _ b _ c"
expect sung("|: a |: b :|x3\nc :|") == "a b b b c a b b b c"
expect sung("_ _") fails Problem { source_line: none, message: "the song has nothing to sing" }

test "a repeat goes back to the tempo that it began with" {
  notes = samples.notes("tempo: 90\n|: a\ntempo: 60\nb :| c")
  expect notes.map(note => note.length.tempo.top) == [90, 60, 90, 60, 60]
}

test "a runaway repeat is stopped" {
  expect sung("|: a :|x3", max_notes: 3) == "a a a"
  words = each("|: a :|x4", "|: a :|x3 b", "|: a b :|x9223372036854775807")
  expect sung(words, max_notes: 3) fails Problem {
    source_line: none,
    message: "the song unfolds to more than 3 notes. If it should, raise --max-notes",
  }
}

test "each pitch of a slur counts as a note" {
  (words, count) = each(
    ("tune: C~D~E F\na _ b", 5),
    ("tune: C~D E~F~G\n|: a |: b :| :|x3", 24),
    ("order: one, two, one\n[one]\ntune: C~D\na\n[two]\nrhythm: one\nb", 6),
    ("order: two\n[one]\ntune: C~D D\na b\n[two]\nrhythm: one\nc ~", 3),
    ("order: two\n[one]\na b\n[two]\nrhythm: one\nc ~", 1),
  )
  expect sung(words, max_notes: count) == sung(words)
  expect sung(words, max_notes: count - 1) fails Problem {
    source_line: none,
    message: "the song unfolds to more than {count - 1} notes. If it should, raise --max-notes",
  }
}

expect sung("a\n[one]\nb\n[two]\nc") == "a b c"

expect sung("order: Verse  1, chorus\norder: chorus\n[chorus]\nc\n[verse 1]\nv\n[spare]\ns")
  == "v c c"

test "a verse borrows another's lengths, rests and repeats" {
  text = "tempo: 90\n[one]\n_(4) |: a(2) b(3) _ :|\n[two]\nrhythm: one\ntempo: 60\nx-y(5)"
  notes = samples.notes(text)[7..]
  expect notes.map(note => "{note.lyric?.lettering.text else "_"}{note.length.beats.top}").join(" ")
    == "_4 x2 y5 _1 x2 y5 _1"
  expect notes.all(note => note.length.tempo.top == 60)
}

test "a part ends only on the last time through its repeat" {
  notes = samples.notes("|: a-b c\nd :| _")
  expect notes.filter_map(note => note.lyric?.ending.name).join(" ")
    == "mid_word word typed_line repeat_sign mid_word word typed_line part"
}
