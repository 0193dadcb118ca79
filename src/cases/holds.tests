// Fixed cases of syllables that are held by a ~.
import server/scenarios { run_command }
import ../command { expect_sheet, refusal, with_tool }

test "a held syllable is landed on once, and its ~ isn't shown" with scenarios {
  song = """
    tempo: 60
    [one]
    Hush, lit(.5)-tle(.5) ba-by(2).
    [two]
    rhythm: one
    Sleep, my ~ dar-ling.
    """
  sheet = """
    page 1
      0:00.000 to 0:16.200  Hush, little baby.
        0:05.000  Hush,
        0:06.000  lit
        0:06.500  tle
        0:07.000  ba
        0:08.000  by.
      0:00.000 to 0:16.200  Sleep, my darling.
        0:10.000  Sleep,
        0:11.000  my
        0:12.000  dar
        0:13.000  ling.

    """
  expect_sheet(song, sheet)
}

test "a held syllable's borrowed pitches become one slur" with scenarios {
  song = """
    tempo: 60
    [one]
    tune: G(3)~A G E E
    Si(2)-lent night(3), dear.
    [two]
    rhythm: one
    tempo: 120
    Sleep ~ now. | ~
    """
  sheet = """
    page 1
      0:00.000 to 0:16.700  Silent night, dear.
        0:05.000  Si  G4
        0:06.500  ~  A4
        0:07.000  lent  G4
        0:08.000  night,  E4
        0:11.000  dear.  E4
      0:00.000 to 0:16.700  Sleep now.
        0:12.000  Sleep  G4
        0:12.750  ~  A4
        0:13.000  ~  G4
        0:13.500  now.  E4
        0:15.000  ~  E4

    """
  expect_sheet(song, sheet)
}

test "a syllable is held inside a word, over a line's end and in a repeat" with scenarios {
  song = """
    tempo: 120
    [one]
    tune: C D E F G
    |: Go to sleep my dear(2). _ :|
    [two]
    rhythm: one
    Hea(2)- ~
    ~ ven ! ~
    """
  sheet = """
    page 1
      0:00.000 to 0:08.000  Go to sleep my dear.
        0:05.000  Go  C4
        0:05.500  to  D4
        0:06.000  sleep  E4
        0:06.500  my  F4
        0:07.000  dear.  G4
      0:00.000 to 0:11.500  Go to sleep my dear.
        0:08.500  Go  C4
        0:09.000  to  D4
        0:09.500  sleep  E4
        0:10.000  my  F4
        0:10.500  dear.  G4
    page 2
      0:08.600 to 0:20.700  Heaven !
        0:12.000  Hea  C4
        0:13.000  ~  D4
        0:13.500  ~  E4
        0:14.000  ven !  F4
        0:14.500  ~  G4
      0:12.100 to 0:20.700  Heaven !
        0:16.000  Hea  C4
        0:17.000  ~  D4
        0:17.500  ~  E4
        0:18.000  ven !  F4
        0:18.500  ~  G4

    """
  expect_sheet(song, sheet)
}

test "a hold is lent as one note, and is filled by its part's own tune" with scenarios {
  song = """
    tempo: 60
    [one]
    tune: C D E
    Hush now, dear.
    [two]
    rhythm: one
    Good ~ night.
    [three]
    rhythm: two
    Sleep tight.
    [four]
    rhythm: one
    tune: G F~E(3)
    Dream on. ~
    """
  sheet = """
    page 1
      0:00.000 to 0:08.000  Hush now, dear.
        0:05.000  Hush  C4
        0:06.000  now,  D4
        0:07.000  dear.  E4
      0:00.000 to 0:11.000  Good night.
        0:08.000  Good  C4
        0:09.000  ~  D4
        0:10.000  night.  E4
    page 2
      0:08.600 to 0:18.200  Sleep tight.
        0:11.000  Sleep  C4
        0:12.000  ~  D4
        0:13.000  tight.  E4
      0:11.600 to 0:18.200  Dream on.
        0:14.000  Dream  G4
        0:15.000  on.  F4
        0:15.500  ~  E4

    """
  expect_sheet(song, sheet)
}

test "a ~ that can't be held exits with 1" with scenarios {
  verse = "[one]\nHush now.\n[two]\nrhythm: one\n"
  advice = "has to stand alone, after its syllable's length and punctuation"
  (song, message) = each(
    ("{verse}~ Sleep.", "line 6: \"~\" has no syllable before it to hold"),
    ("Hush ~ now.", "line 2: \"~\" only holds a syllable in a part with \"rhythm:\""),
    ("{verse}Sleep ~(2)", "line 6: the ~ in \"~(2)\" {advice}"),
    (
      "[one]\nHush _ now.\n[two]\nrhythm: one\nSleep ~",
      "line 6: \"~\" can't hold a syllable over the rest in its rhythm",
    ),
    ("{verse}Sleep tight. ~", "line 6: the rhythm has no note left for \"~\""),
  )
  with_tool(() => {
    expect run_command("--cues", input: "tempo: 60\n{song}\n") == refusal(1, message)
  })
}

test "a hold is timed by its own tempos, and lent by its beats" with scenarios {
  song = """
    tempo: 60
    [one]
    tune: C D~E F
    Hush now, dear.
    [two]
    rhythm: one
    Lul-
    tempo: 30
    ~
    tempo: 60
    ly.
    [three]
    rhythm: two
    Sleep tight.
    """
  sheet = """
    page 1
      0:00.000 to 0:08.000  Hush now, dear.
        0:05.000  Hush  C4
        0:06.000  now,  D4
        0:06.500  ~  E4
        0:07.000  dear.  F4
      0:00.000 to 0:13.200  Lully.
        0:08.000  Lul  C4
        0:09.000  ~  D4
        0:10.000  ~  E4
        0:11.000  ly.  F4
    page 2
      0:08.600 to 0:16.200  Sleep tight.
        0:12.000  Sleep  C4
        0:13.000  ~  D4
        0:13.500  ~  E4
        0:14.000  tight.  F4

    """
  expect_sheet(song, sheet)
}
