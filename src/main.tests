// These tests run the real main on a simulated machine.
import codec
import server/scenarios { CommandResult, read_file, read_file_bytes, run_command, write_file }
import ./command { expect_sheet, hush, no_tune, refusal, saved, warned, with_tool }
import ./listener { Expected }
import ./spacing { as_read, letter_gaps }
import ./viewer { Seen }

test "the cue sheet says what happens when" with scenarios {
  sheet = """
    page 1
      0:00.000 to 0:10.200  Hush, baby.
        0:05.000  Hush,
        0:06.000  ba
        0:07.000  by.

    """
  expect_sheet(hush, sheet)
}

test "a line that can't be shown early enough is reported" with scenarios {
  quick = "tempo: 60\n[a]\nOne\n[b]\ntwo(1.5)\n[c]\nthree"
  with_tool(() => {
    late = run_command("--rows 2", input: quick)
    expect late.exit_code == 0 and late.stdout.contains("three")
    expect late.stderr
      == "bouncing-dot: warning: line 7: \"three\" at 0:07.500 is shown 1.5s ahead, not 2s\n"
    expect run_command("--rows 2 --lead 1.5s", input: quick).stderr == ""
    expect run_command("--rows 3 --lead 30s", input: quick).stderr == ""
  })
}

test "a misspelled setting is sung, with a warning" with scenarios {
  song = "tempo: 60\n[chorus]\nHush(2) now(2)\n[v2]\nrythm: chorus\nSleep tight\n"
  sheet = """
    page 1
      0:00.000 to 0:14.200  Hush now
        0:05.000  Hush
        0:07.000  now
      0:00.000 to 0:14.200  rythm: chorus Sleep tight
        0:09.000  rythm:
        0:10.000  chorus
        0:11.000  Sleep
        0:12.000  tight

    """
  expect_sheet(song, sheet, ["line 5: \"rythm:\" isn't a setting, so it's sung"])
}

test "a label is one word of letters, however its accents and spaces are typed" with scenarios {
  word = each("Chorus", "A", "Refrão", "Refra\u{303}o")
  line = each("{word}:", " \t{word}: la said: la", "{word}\u{a0} :la")
  with_tool(() => {
    ran = run_command("--cues", input: "tempo: 60\n{line}")
    expect ran.exit_code == 0
    expect ran.stderr == warned(["line 2: \"{word}:\" isn't a setting, so it's sung"])
  })
}

test "other colons bring no warning" with scenarios {
  line = each(
    "She said: hush",
    "Hush(1): sleep",
    "Cho-rus: sleep",
    "Don't: sleep",
    "2nd: sleep",
    ":hush",
    "hush # Chorus: softly",
    "|: hush\nnow :|",
    "|: hush\nnow :|x3 said:",
  )
  with_tool(() => {
    ran = run_command("--cues", input: "tempo: 60\n{line}")
    expect ran.exit_code == 0 and ran.stderr == ""
  })
}

test "the word \"tune\" is sung before a repeat sign" with scenarios {
  song = """
    tempo: 60
    |: Hum a lit-tle
    tune :|
    """
  sheet = """
    page 1
      0:00.000 to 0:16.200  Hum a little tune Hum a little tune
        0:05.000  Hum
        0:06.000  a
        0:07.000  lit
        0:08.000  tle
        0:09.000  tune
        0:10.000  Hum
        0:11.000  a
        0:12.000  lit
        0:13.000  tle
        0:14.000  tune

    """
  expect_sheet(song, sheet)
}

test "a tune can start with a bar line, straight after its colon" with scenarios {
  song = """
    tempo: 60
    tune:| C D |
    Hush now.
    """
  sheet = """
    page 1
      0:00.000 to 0:08.200  Hush now.
        0:05.000  Hush  C4
        0:06.000  now.  D4

    """
  expect_sheet(song, sheet)
}

test "a verse that the order leaves out brings a warning" with scenarios {
  song = "tempo: 60\norder: verse 1\n[Verse 1]\nHush(2) now(2)\n[Verse 2]\nSleep tight\n"
  sheet = """
    page 1
      0:00.000 to 0:10.200  Hush now
        0:05.000  Hush
        0:07.000  now

    """
  expect_sheet(song, sheet, ["line 5: [Verse 2] isn't in the order, so it isn't sung"])
}

test "a # can be part of a title or a name" with scenarios {
  song = """
    title: Lullaby in F# minor # a comment
    tempo: 60
    order: verse #2, Verse #1 # backwards
    [Verse #1]#first
    Hush(2) now.#softly
    [Verse #2]
    rhythm: verse #1 #
    Sleep tight.
    """
  sheet = """
    page 1
      0:00.000 to 0:12.200  Sleep tight.
        0:05.000  Sleep
        0:07.000  tight.
      0:00.000 to 0:12.200  Hush now.
        0:08.000  Hush
        0:10.000  now.

    """
  expect_sheet(song, sheet)
  with_tool(() => {
    drawn = run_command("", input: song).stdout
    expect drawn.contains("<title>Lullaby in F# minor</title>")
    expect drawn.contains("<path id=\"g35\" d=\"M") and drawn.count("<use href=\"#g35\"") == 1
  })
}

test "likely slips come once each, in the file's order, before late lines" with scenarios {
  song = """
    tempo: 60
    order: b, a, b
    [Old  TUNE]
    Unsung:
    [a]
    rhythm: old tune
    One:
    [pause]
    _
    [b]
    Two:
    """
  with_tool(() => {
    ran = run_command(each("--rows 2", "--rows 2 --cues"), input: song)
    expect ran.exit_code == 0
    expect ran.stderr == warned([
      "line 3: [Old  TUNE] isn't in the order, so it isn't sung",
      "line 7: \"One:\" isn't a setting, so it's sung",
      "line 8: [pause] isn't in the order, so it isn't sung",
      "line 11: \"Two:\" isn't a setting, so it's sung",
      "line 11: \"Two:\" at 0:07.000 is shown 1s ahead, not 2s",
    ])
  })
}

test "lone marks join their words" with scenarios {
  sheet = """
    page 1
      0:00.000 to 0:10.200  « Dors ! » dit-il.
        0:05.000  « Dors ! »
        0:07.000  dit-
        0:08.000  il.

    """
  expect_sheet("tempo: 60\n« Dors(2) ! » dit--il.\n", sheet)
}

test "a lone ampersand is sung" with scenarios {
  sheet = """
    page 1
      0:00.000 to 0:08.700  you & me ?
        0:05.000  you
        0:06.000  &
        0:06.500  me ?

    """
  expect_sheet("tempo: 60\nyou &(.5) me ?\n", sheet)
}

test "a hyphen parts two syllables, and isn't shown" with scenarios {
  sheet = """
    page 1
      0:00.000 to 0:11.200  Hush, little baby
        0:05.000  Hush,
        0:06.000  lit
        0:07.000  tle
        0:08.000  ba
        0:09.000  by

    """
  expect_sheet("tempo: 60\nHush, lit-tle ba-by\n", sheet)
}

test "an Icelandic lullaby can be sung" with scenarios {
  sheet = """
    page 1
      0:00.000 to 0:08.200  Sofðu
        0:05.000  Sof
        0:06.000  ðu

    """
  expect_sheet("tempo: 60\nSof-ðu\n", sheet)
}

test "a line doesn't end with the first word of the next typed line" with scenarios {
  song = """
    tempo: 100
    All(2) is calm(3), all(2) is bright(2). _
    Round(2) yon vir(2)-gin mo(1.5)-ther(.5) and child(3).
    """
  sheet = """
    page 1
      0:00.000 to 0:11.600  All is calm, all is bright.
        0:05.000  All
        0:06.200  is
        0:06.800  calm,
        0:08.600  all
        0:09.800  is
        0:10.400  bright.
      0:00.000 to 0:17.000  Round yon virgin
        0:12.200  Round
        0:13.400  yon
        0:14.000  vir
        0:15.200  gin
    page 2
      0:12.200 to 0:20.600  mother and child.
        0:15.800  mo
        0:16.700  ther
        0:17.000  and
        0:17.600  child.

    """
  expect_sheet(song, sheet, options: "--rows 2")
}

test "an opening word doesn't get a row to itself" with scenarios {
  song = """
    tempo: 100
    Oh, give me a home(2) where(.5) the(.5) buf-fa-lo roam(2),
    """
  sheet = """
    page 1
      0:00.000 to 0:13.400  Oh, give me a home
        0:05.000  Oh,
        0:05.600  give
        0:06.200  me
        0:06.800  a
        0:07.400  home
      0:00.000 to 0:13.400  where the buffalo roam,
        0:08.600  where
        0:08.900  the
        0:09.200  buf
        0:09.800  fa
        0:10.400  lo
        0:11.000  roam,

    """
  expect_sheet(song, sheet)
}

test "a rest can part an opening word from the next" with scenarios {
  song = """
    tempo: 100
    Oh, _ give me a home(2) where(.5) the(.5) buf-fa-lo roam(2),
    """
  sheet = """
    page 1
      0:00.000 to 0:14.000  Oh,
        0:05.000  Oh,
      0:00.000 to 0:14.000  give me a home where the buffalo roam,
        0:06.200  give
        0:06.800  me
        0:07.400  a
        0:08.000  home
        0:09.200  where
        0:09.500  the
        0:09.800  buf
        0:10.400  fa
        0:11.000  lo
        0:11.600  roam,

    """
  expect_sheet(song, sheet)
}

test "the cue sheet gives each syllable's pitch" with scenarios {
  song = """
    tempo: 60
    tune: d F#4 | bb3 # a comment
    Tune: C#5#another
    Hush, _ ba(.5)-by(1.5) dear !
    """
  sheet = """
    page 1
      0:00.000 to 0:11.200  Hush,
        0:05.000  Hush,  D4
      0:00.000 to 0:11.200  baby dear !
        0:07.000  ba  F#4
        0:07.500  by  Bb3
        0:09.000  dear !  C#5

    """
  expect_sheet(song, sheet)
}

test "a lent slur stretches to fit its new syllable" with scenarios {
  song = """
    tempo: 60
    [one]
    tune: G(3)~A G E
    Si(2)-lent night(3),
    [two]
    rhythm: one
    tempo: 120
    Ho(4)-ly night.
    [three]
    rhythm: two
    All is calm.
    tune: D5 D5 B~A~G~F#
    """
  sheet = """
    page 1
      0:00.000 to 0:11.000  Silent night,
        0:05.000  Si  G4
        0:06.500  ~  A4
        0:07.000  lent  G4
        0:08.000  night,  E4
      0:00.000 to 0:16.200  Holy night.
        0:11.000  Ho  G4
        0:12.500  ~  A4
        0:13.000  ly  G4
        0:13.500  night.  E4
    page 2
      0:11.600 to 0:20.200  All is calm.
        0:15.000  All  D5
        0:17.000  is  D5
        0:17.500  calm.  B4
        0:17.875  ~  A4
        0:18.250  ~  G4
        0:18.625  ~  F#4

    """
  expect_sheet(song, sheet)
}

test "pitches follow the order and the repeats" with scenarios {
  song = """
    tempo: 120
    order: hum, verse, hum
    [verse]
    tune: C D E~G
    |: Sleep, ba- by. _ :|
    [hum]
    tune: A3(1/3)~C(2/3)
    Loo(3).
    """
  sheet = """
    page 1
      0:00.000 to 0:06.500  Loo.
        0:05.000  Loo.  A3
        0:05.500  ~  C4
      0:00.000 to 0:11.200  Sleep, baby.
        0:06.500  Sleep,  C4
        0:07.000  ba  D4
        0:07.500  by.  E4
        0:07.750  ~  G4
      0:00.000 to 0:11.200  Sleep, baby.
        0:08.500  Sleep,  C4
        0:09.000  ba  D4
        0:09.500  by.  E4
        0:09.750  ~  G4
    page 2
      0:07.100 to 0:13.200  Loo.
        0:10.500  Loo.  A3
        0:11.000  ~  C4

    """
  expect_sheet(song, sheet)
}

test "a part with no tune brings a warning, in a song that has one" with scenarios {
  song = "tempo: 60\n[sung]\ntune: E C\nHush now.\n[spoken]\nGood night.\n"
  sheet = """
    page 1
      0:00.000 to 0:10.200  Hush now.
        0:05.000  Hush  E4
        0:06.000  now.  C4
      0:00.000 to 0:10.200  Good night.
        0:07.000  Good
        0:08.000  night.

    """
  expect_sheet(song, sheet, ["line 5: this part has no tune, so it's silent"])
}

test "only sung parts with syllables are called silent, and only for a sung tune" with scenarios {
  silent = "this part has no tune, so it's silent"
  unsung = "isn't in the order, so it isn't sung"
  (song, messages): (Str, List<Text>) = each(
    (
      "Hush:\n[a]\ntune: C\nla",
      ["line 1: {silent}", "line 2: \"Hush:\" isn't a setting, so it's sung"],
    ),
    (
      "order: b, a, b\n[a]\ntune: C\nla\n[b]\nlo(4)\n[c]\nlu",
      ["line 6: {silent}", "line 8: [c] {unsung}"],
    ),
    ("[a]\ntune: C\nla\n[pause]\n_\n[b]\nrhythm: a\nlo", []),
    ("order: b\n[a]\ntune: C\nla\n[b]\nlo", ["line 3: [a] {unsung}"]),
    ("[pause]\ntune:\n_\n[a]\nla", []),
  )
  with_tool(() => {
    ran = run_command("--cues", input: "tempo: 60\n{song}")
    expect ran.exit_code == 0 and ran.stderr == warned(messages)
  })
}

test "a wrong count or a bad pitch exits with 1" with scenarios {
  with_tool(() => {
    expect run_command("--cues", input: "tempo: 60\ntune: C C~D G\nTwin-kle, twin-kle\n")
      == refusal(1, "line 2: the tune has 3 pitches for 4 syllables")
    advice = "which looks like G, F# or Bb3, in an octave from 2 to 6"
    expect run_command("--cues", input: "tempo: 60\ntune: C H4\nHush now\n")
      == refusal(1, "line 2: \"H4\" isn't a pitch, {advice}")
  })
}

test "a held syllable is landed on once, and its ~ isn't shown" with scenarios {
  song = """
    tempo: 60
    [one]
    Hush, lit(.5)-tle(.5) ba-by(2).
    [two]
    rhythm: one
    Sleep, my ~ dar-ling.
    """
  sheet = """
    page 1
      0:00.000 to 0:16.200  Hush, little baby.
        0:05.000  Hush,
        0:06.000  lit
        0:06.500  tle
        0:07.000  ba
        0:08.000  by.
      0:00.000 to 0:16.200  Sleep, my darling.
        0:10.000  Sleep,
        0:11.000  my
        0:12.000  dar
        0:13.000  ling.

    """
  expect_sheet(song, sheet)
}

test "a held syllable's borrowed pitches become one slur" with scenarios {
  song = """
    tempo: 60
    [one]
    tune: G(3)~A G E E
    Si(2)-lent night(3), dear.
    [two]
    rhythm: one
    tempo: 120
    Sleep ~ now. | ~
    """
  sheet = """
    page 1
      0:00.000 to 0:16.700  Silent night, dear.
        0:05.000  Si  G4
        0:06.500  ~  A4
        0:07.000  lent  G4
        0:08.000  night,  E4
        0:11.000  dear.  E4
      0:00.000 to 0:16.700  Sleep now.
        0:12.000  Sleep  G4
        0:12.750  ~  A4
        0:13.000  ~  G4
        0:13.500  now.  E4
        0:15.000  ~  E4

    """
  expect_sheet(song, sheet)
}

test "a syllable is held inside a word, over a line's end and in a repeat" with scenarios {
  song = """
    tempo: 120
    [one]
    tune: C D E F G
    |: Go to sleep my dear(2). _ :|
    [two]
    rhythm: one
    Hea(2)- ~
    ~ ven ! ~
    """
  sheet = """
    page 1
      0:00.000 to 0:08.000  Go to sleep my dear.
        0:05.000  Go  C4
        0:05.500  to  D4
        0:06.000  sleep  E4
        0:06.500  my  F4
        0:07.000  dear.  G4
      0:00.000 to 0:11.500  Go to sleep my dear.
        0:08.500  Go  C4
        0:09.000  to  D4
        0:09.500  sleep  E4
        0:10.000  my  F4
        0:10.500  dear.  G4
    page 2
      0:08.600 to 0:20.700  Heaven !
        0:12.000  Hea  C4
        0:13.000  ~  D4
        0:13.500  ~  E4
        0:14.000  ven !  F4
        0:14.500  ~  G4
      0:12.100 to 0:20.700  Heaven !
        0:16.000  Hea  C4
        0:17.000  ~  D4
        0:17.500  ~  E4
        0:18.000  ven !  F4
        0:18.500  ~  G4

    """
  expect_sheet(song, sheet)
}

test "a hold is lent as one note, and is filled by its part's own tune" with scenarios {
  song = """
    tempo: 60
    [one]
    tune: C D E
    Hush now, dear.
    [two]
    rhythm: one
    Good ~ night.
    [three]
    rhythm: two
    Sleep tight.
    [four]
    rhythm: one
    tune: G F~E(3)
    Dream on. ~
    """
  sheet = """
    page 1
      0:00.000 to 0:08.000  Hush now, dear.
        0:05.000  Hush  C4
        0:06.000  now,  D4
        0:07.000  dear.  E4
      0:00.000 to 0:11.000  Good night.
        0:08.000  Good  C4
        0:09.000  ~  D4
        0:10.000  night.  E4
    page 2
      0:08.600 to 0:18.200  Sleep tight.
        0:11.000  Sleep  C4
        0:12.000  ~  D4
        0:13.000  tight.  E4
      0:11.600 to 0:18.200  Dream on.
        0:14.000  Dream  G4
        0:15.000  on.  F4
        0:15.500  ~  E4

    """
  expect_sheet(song, sheet)
}

test "a ~ that can't be held exits with 1" with scenarios {
  verse = "[one]\nHush now.\n[two]\nrhythm: one\n"
  advice = "has to stand alone, after its syllable's length and punctuation"
  (song, message) = each(
    ("{verse}~ Sleep.", "line 6: \"~\" has no syllable before it to hold"),
    ("Hush ~ now.", "line 2: \"~\" only holds a syllable in a part with \"rhythm:\""),
    ("{verse}Sleep ~(2)", "line 6: the ~ in \"~(2)\" {advice}"),
    ("{verse}Sleep tight. ~", "line 6: the rhythm has no note left for \"~\""),
  )
  with_tool(() => {
    expect run_command("--cues", input: "tempo: 60\n{song}\n") == refusal(1, message)
  })
}

test "the WAV counts the singers in, and plays the tune" with scenarios {
  counts = [2000, 3000, 4000].map(start => Expected {
    hertz: 440.0,
    start,
    end: start + 200,
    is_count: true,
  })

  melody = [
    Expected { hertz: 440.0, start: 5000, end: 6000 },
    Expected { hertz: 329.63, start: 6000, end: 7000 },
  ]
  with_tool(() => {
    expect run_command("--wav -o hush.wav", input: "tempo: 60\ntune: A E\nHush now\n")
      == CommandResult {}
    listener.expect_to_hear(saved("hush.wav"), counts + melody, length: 8000)
  })
}

test "--sound gives the same picture and warnings, with the WAV inside" with scenarios {
  song = "tempo: 90\n[a]\ntune: A E~F\nHush now\n[b]\nsleep"
  with_tool(() => {
    plain = run_command("--rows 2 --lead 6s", input: song)
    sounded = run_command("--rows 2 --lead 6s --sound", input: song)
    expect sounded.exit_code == 0 and sounded.stderr == plain.stderr and plain.stderr != ""
    expect sounded.stdout.starts_with(plain.stdout.trim_suffix("</svg>\n"))
    expect sounded.stdout.ends_with("</svg>\n") and not plain.stdout.contains("<script")

    _ = run_command("--rows 2 --lead 6s --wav -o out", input: song)
    expect sounded.stdout.contains("src=\"data:audio/wav;base64,{codec.base64(saved("out"))}\"")
  })
}

test "a song that can't be sounded is refused, with no warnings and no output" with scenarios {
  option = each("--wav", "--sound")
  (words, message) = each(
    ("Hush now\n", no_tune),
    ("Hush: now", no_tune),
    ("tune: A E\nHush: now(1794)", "the sound would last over 30 minutes"),
  )
  with_tool(() => {
    write_file("out", "old")
    expect run_command("{option} {each("", "-o out")}", input: "tempo: 60\n{words}")
      == refusal(1, message)
    expect read_file("out") == "old"
    expect run_command("", input: "tempo: 60\n{words}").exit_code == 0
  })
}

test "a song of rests has no sound either" with scenarios {
  with_tool(() => {
    expect run_command(each("--wav", "--sound"), input: "tempo: 60\n_")
      == refusal(1, "the song has nothing to sing")
  })
}

test "only one kind of output can be asked for" with scenarios {
  options = each("--cues --wav", "--cues --sound", "--sound --wav", "--cues --wav --sound")
  with_tool(() => {
    expect run_command("hush.song {options}")
      == refusal(2, "choose just one of --cues, --wav and --sound (see --help)")
  })
}

test "a lone number is refused, with advice to spell it out" with scenarios {
  with_tool(() => {
    expect run_command("--cues", input: "tempo: 60\n1, 2, buck-le my shoe\n")
      == refusal(1, "line 2: \"1,\" has a syllable with no letters. To sing a number, spell it out")
  })
}

test "a mistake in the song exits with 1" with scenarios {
  with_tool(() => {
    expect run_command("--cues", input: "tempo: 60\nla _ ?\n")
      == refusal(1, "line 2: \"?\" has a syllable with no letters")
  })
}

test "a missing file exits with 2" with scenarios {
  with_tool(() => {
    expect run_command("x") == refusal(2, "\"x\": no such file or folder")
  })
}

test "the limit on notes covers all of the parts together" with scenarios {
  verses = "order: a, a\ntempo: 60\n[a]\nla _"
  advice = "If it should, raise --max-notes"
  with_tool(() => {
    expect run_command("--max-notes 4", input: verses).exit_code == 0
    expect run_command("--max-notes 3", input: verses)
      == refusal(1, "the song unfolds to more than 3 notes. {advice}")
    expect run_command("", input: "tempo: 60\n|: _ :|x100000 la")
      == refusal(1, "the song unfolds to more than 100000 notes. {advice}")
  })
}

test "the animation is printed or saved" with scenarios {
  with_tool(() => {
    printed = run_command("hush.song").stdout
    expect printed.starts_with("<svg ") and printed.contains("<desc>Hush, baby.</desc>")
    expect printed.count("id=\"dot\"") == 1 and printed.count("class=\"count\"") == 3
    expect run_command("hush.song -o hush.svg") == CommandResult {}
    expect read_file("hush.svg") == printed and read_file("hush.song") == hush
  })
}

test "the song is never overwritten" with scenarios {
  with_tool(() => {
    expect run_command("hush.song -o ./hush.song") == refusal(2, "--out would overwrite the song")
    expect read_file("hush.song") == hush
  })
}

test "a song that's refused leaves the old output alone" with scenarios {
  with_tool(() => {
    write_file("hush.svg", "old")
    expect run_command("-o hush.svg", input: "") == refusal(1, "the song has nothing to sing")
    expect read_file("hush.svg") == "old"
  })
}

test "a kill, a power cut or a failing disk leaves the old output or the new" with scenarios {
  with_tool(() => {
    expect run_command("hush.song --cues -o out") == CommandResult {}
    scenarios.check_all_or_nothing("hush.song -o out")
  })
}

test "the song's words are escaped" with scenarios {
  with_tool(() => {
    printed = run_command("", input: "title: Me & you\ntempo: 60\nR&B").stdout
    expect printed.contains("<title>Me &amp; you</title>")
      and printed.contains("<desc>R&amp;B</desc>")
  })
}

test "the dot doesn't wait on a word of the coming verse" with scenarios {
  song = """
    tempo: 60
    [one]
    Hush now, dear.
    Close your eyes.
    Stars are out.
    Time to sleep. _(3)
    [two]
    Moon is high.
    Winds are still.
    Birds are home.
    Say good night.
    """
  sheet = """
    page 1
      0:00.000 to 0:14.400  Hush now, dear.
        0:05.000  Hush
        0:06.000  now,
        0:07.000  dear.
      0:00.000 to 0:14.400  Close your eyes.
        0:08.000  Close
        0:09.000  your
        0:10.000  eyes.
      0:00.000 to 0:14.400  Stars are out.
        0:11.000  Stars
        0:12.000  are
        0:13.000  out.
      0:00.000 to 0:17.000  Time to sleep.
        0:14.000  Time
        0:15.000  to
        0:16.000  sleep.
    page 2
      0:15.000 to 0:33.200  Moon is high.
        0:20.000  Moon
        0:21.000  is
        0:22.000  high.
      0:15.000 to 0:33.200  Winds are still.
        0:23.000  Winds
        0:24.000  are
        0:25.000  still.
      0:15.000 to 0:33.200  Birds are home.
        0:26.000  Birds
        0:27.000  are
        0:28.000  home.
      0:17.600 to 0:33.200  Say good night.
        0:29.000  Say
        0:30.000  good
        0:31.000  night.

    """
  expect_sheet(song, sheet)
  with_tool(() => {
    dot = viewer.watch(run_command("", input: song).stdout).dot
    for time in [17_300.0, 17_600.0, 18_700.0] { expect dot.ball_at(time).opacity == 0.0 }
    for time in [16_000.0, 17_000.0, 20_000.0] { expect dot.ball_at(time).opacity == 1.0 }
  })
}

test "words stand apart, and each is drawn as if it were one syllable" with scenarios {
  with_tool(() => {
    gaps = letter_gaps(watch_words("Hush, lit-tle ba-by").syllables)
    expect as_read("Hush,littlebaby", gaps) == "Hush, little baby"
    expect gaps == letter_gaps(watch_words("Hush, little baby").syllables)
  })
}

test "an accent stays clear of the letters beside it" with scenarios {
  typed = each("mī-ļā dī-ķis", "l'île île", "lĩl lĩ-l", "lī īl")
  shown = typed.replace("-", "")
  with_tool(() => {
    expect as_read(shown.replace(" ", ""), letter_gaps(watch_words(typed).syllables)) == shown
  })
}

test "accents don't change the beats" with scenarios {
  sheet = """
    page 1
      0:00.000 to 0:10.200  mīļā dīķis
        0:05.000  mī
        0:06.000  ļā
        0:07.000  dī
        0:08.000  ķis

    """
  expect_sheet("tempo: 60\nmī-ļā dī-ķis\n", sheet)
}

fn watch_words(typed: Str) -> Seen {
  viewer.watch(run_command("", input: "tempo: 60\n{typed}").stdout)
}

const twinkle: [u8] = embed "../songs/twinkle.song"
const frere_jacques: [u8] = embed "../songs/frere-jacques.song"

test "the sample songs break at their phrases, and no line is late" with scenarios {
  (song, phrase) = each((twinkle, "how I wonder what you are!"), (frere_jacques, "Brother John?"))
  with_tool(() => {
    write_file("sample.song", song)
    ran = run_command("sample.song")
    expect ran.stderr == "" and ran.stdout.contains("<desc>{phrase}</desc>")
  })
}

test "the sample songs have a tune for every part" with scenarios {
  with_tool(() => {
    write_file("sample.song", each(twinkle, frere_jacques))
    expect run_command("sample.song --wav -o sample.wav") == CommandResult {}
  })
}
