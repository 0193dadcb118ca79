// Fixed cases of how words, marks, names and settings are read.
import server/scenarios { run_command }
import ../command { expect_sheet, refusal, with_tool }

test "a hyphen parts two syllables, and isn't shown" with scenarios {
  sheet = """
    page 1
      0:00.000 to 0:11.200  Hush, little baby
        0:05.000  Hush,
        0:06.000  lit
        0:07.000  tle
        0:08.000  ba
        0:09.000  by

    """
  expect_sheet("tempo: 60\nHush, lit-tle ba-by\n", sheet)
}

test "an Icelandic lullaby can be sung" with scenarios {
  sheet = """
    page 1
      0:00.000 to 0:08.200  Sofðu
        0:05.000  Sof
        0:06.000  ðu

    """
  expect_sheet("tempo: 60\nSof-ðu\n", sheet)
}

test "accents don't change the beats" with scenarios {
  sheet = """
    page 1
      0:00.000 to 0:10.200  mīļā dīķis
        0:05.000  mī
        0:06.000  ļā
        0:07.000  dī
        0:08.000  ķis

    """
  expect_sheet("tempo: 60\nmī-ļā dī-ķis\n", sheet)
}

test "lone marks join their words" with scenarios {
  sheet = """
    page 1
      0:00.000 to 0:10.200  « Dors ! » dit-il.
        0:05.000  « Dors ! »
        0:07.000  dit-
        0:08.000  il.

    """
  expect_sheet("tempo: 60\n« Dors(2) ! » dit--il.\n", sheet)
}

test "a lone ampersand is sung" with scenarios {
  sheet = """
    page 1
      0:00.000 to 0:08.700  you & me ?
        0:05.000  you
        0:06.000  &
        0:06.500  me ?

    """
  expect_sheet("tempo: 60\nyou &(.5) me ?\n", sheet)
}

test "a lone number is refused, with advice to spell it out" with scenarios {
  with_tool(() => {
    expect run_command("--cues", input: "tempo: 60\n1, 2, buck-le my shoe\n")
      == refusal(1, "line 2: \"1,\" has a syllable with no letters. To sing a number, spell it out")
  })
}

test "a # can be part of a title or a name" with scenarios {
  song = """
    title: Lullaby in F# minor # a comment
    tempo: 60
    order: verse #2, Verse #1 # backwards
    [Verse #1]#first
    Hush(2) now.#softly
    [Verse #2]
    rhythm: verse #1 #
    Sleep tight.
    """
  sheet = """
    page 1
      0:00.000 to 0:12.200  Sleep tight.
        0:05.000  Sleep
        0:07.000  tight.
      0:00.000 to 0:12.200  Hush now.
        0:08.000  Hush
        0:10.000  now.

    """
  expect_sheet(song, sheet)
  with_tool(() => {
    drawn = run_command("", input: song).stdout
    expect drawn.contains("<title>Lullaby in F# minor</title>")
    expect drawn.contains("<path id=\"g35\" d=\"M") and drawn.count("<use href=\"#g35\"") == 1
  })
}

test "the word \"tune\" is sung before a repeat sign" with scenarios {
  song = """
    tempo: 60
    |: Hum a lit-tle
    tune :|
    """
  sheet = """
    page 1
      0:00.000 to 0:16.200  Hum a little tune Hum a little tune
        0:05.000  Hum
        0:06.000  a
        0:07.000  lit
        0:08.000  tle
        0:09.000  tune
        0:10.000  Hum
        0:11.000  a
        0:12.000  lit
        0:13.000  tle
        0:14.000  tune

    """
  expect_sheet(song, sheet)
}

test "a tune can start with a bar line, straight after its colon" with scenarios {
  song = """
    tempo: 60
    tune:| C D |
    Hush now.
    """
  sheet = """
    page 1
      0:00.000 to 0:08.200  Hush now.
        0:05.000  Hush  C4
        0:06.000  now.  D4

    """
  expect_sheet(song, sheet)
}
