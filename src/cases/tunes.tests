// Fixed cases of pitches and slurs.
import server/scenarios { run_command }
import ../command { expect_sheet, refusal, with_tool }

test "the cue sheet gives each syllable's pitch" with scenarios {
  song = """
    tempo: 60
    tune: d F#4 | bb3 # a comment
    Tune: C#5#another
    Hush, _ ba(.5)-by(1.5) dear !
    """
  sheet = """
    page 1
      0:00.000 to 0:11.200  Hush,
        0:05.000  Hush,  D4
      0:00.000 to 0:11.200  baby dear !
        0:07.000  ba  F#4
        0:07.500  by  Bb3
        0:09.000  dear !  C#5

    """
  expect_sheet(song, sheet)
}

test "a lent slur stretches to fit its new syllable" with scenarios {
  song = """
    tempo: 60
    [one]
    tune: G(3)~A G E
    Si(2)-lent night(3),
    [two]
    rhythm: one
    tempo: 120
    Ho(4)-ly night.
    [three]
    rhythm: two
    All is calm.
    tune: D5 D5 B~A~G~F#
    """
  sheet = """
    page 1
      0:00.000 to 0:11.000  Silent night,
        0:05.000  Si  G4
        0:06.500  ~  A4
        0:07.000  lent  G4
        0:08.000  night,  E4
      0:00.000 to 0:16.200  Holy night.
        0:11.000  Ho  G4
        0:12.500  ~  A4
        0:13.000  ly  G4
        0:13.500  night.  E4
    page 2
      0:11.600 to 0:20.200  All is calm.
        0:15.000  All  D5
        0:17.000  is  D5
        0:17.500  calm.  B4
        0:17.875  ~  A4
        0:18.250  ~  G4
        0:18.625  ~  F#4

    """
  expect_sheet(song, sheet)
}

test "pitches follow the order and the repeats" with scenarios {
  song = """
    tempo: 120
    order: hum, verse, hum
    [verse]
    tune: C D E~G
    |: Sleep, ba- by. _ :|
    [hum]
    tune: A3(1/3)~C(2/3)
    Loo(3).
    """
  sheet = """
    page 1
      0:00.000 to 0:06.500  Loo.
        0:05.000  Loo.  A3
        0:05.500  ~  C4
      0:00.000 to 0:11.200  Sleep, baby.
        0:06.500  Sleep,  C4
        0:07.000  ba  D4
        0:07.500  by.  E4
        0:07.750  ~  G4
      0:00.000 to 0:11.200  Sleep, baby.
        0:08.500  Sleep,  C4
        0:09.000  ba  D4
        0:09.500  by.  E4
        0:09.750  ~  G4
    page 2
      0:07.100 to 0:13.200  Loo.
        0:10.500  Loo.  A3
        0:11.000  ~  C4

    """
  expect_sheet(song, sheet)
}

test "a wrong count or a bad pitch exits with 1" with scenarios {
  with_tool(() => {
    expect run_command("--cues", input: "tempo: 60\ntune: C C~D G\nTwin-kle, twin-kle\n")
      == refusal(1, "line 2: the tune has 3 pitches for 4 syllables")
    advice = "which looks like G, F# or Bb3, in an octave from 2 to 6"
    expect run_command("--cues", input: "tempo: 60\ntune: C H4\nHush now\n")
      == refusal(1, "line 2: \"H4\" isn't a pitch, {advice}")
  })
}
