// Fixed cases of what the SVG shows.
import server/scenarios { run_command }
import ../command { expect_sheet, with_tool }
import ../spacing { as_read, letter_gaps }
import ../viewer { Seen }

test "the song's words are escaped" with scenarios {
  with_tool(() => {
    printed = run_command("", input: "title: Me & you\ntempo: 60\nR&B").stdout
    expect printed.contains("<title>Me &amp; you</title>")
      and printed.contains("<desc>R&amp;B</desc>")
  })
}

test "the dot doesn't wait on a word of the coming verse" with scenarios {
  song = """
    tempo: 60
    [one]
    Hush now, dear.
    Close your eyes.
    Stars are out.
    Time to sleep. _(3)
    [two]
    Moon is high.
    Winds are still.
    Birds are home.
    Say good night.
    """
  sheet = """
    page 1
      0:00.000 to 0:14.400  Hush now, dear.
        0:05.000  Hush
        0:06.000  now,
        0:07.000  dear.
      0:00.000 to 0:14.400  Close your eyes.
        0:08.000  Close
        0:09.000  your
        0:10.000  eyes.
      0:00.000 to 0:14.400  Stars are out.
        0:11.000  Stars
        0:12.000  are
        0:13.000  out.
      0:00.000 to 0:17.000  Time to sleep.
        0:14.000  Time
        0:15.000  to
        0:16.000  sleep.
    page 2
      0:15.000 to 0:33.200  Moon is high.
        0:20.000  Moon
        0:21.000  is
        0:22.000  high.
      0:15.000 to 0:33.200  Winds are still.
        0:23.000  Winds
        0:24.000  are
        0:25.000  still.
      0:15.000 to 0:33.200  Birds are home.
        0:26.000  Birds
        0:27.000  are
        0:28.000  home.
      0:17.600 to 0:33.200  Say good night.
        0:29.000  Say
        0:30.000  good
        0:31.000  night.

    """
  expect_sheet(song, sheet)
  with_tool(() => {
    dot = viewer.watch(run_command("", input: song).stdout).dot
    for time in [17_300.0, 17_600.0, 18_700.0] { expect dot.ball_at(time).opacity == 0.0 }
    for time in [16_000.0, 17_000.0, 20_000.0] { expect dot.ball_at(time).opacity == 1.0 }
  })
}

test "words stand apart, and each is drawn as if it were one syllable" with scenarios {
  with_tool(() => {
    gaps = letter_gaps(watch_words("Hush, lit-tle ba-by").syllables)
    expect as_read("Hush,littlebaby", gaps) == "Hush, little baby"
    expect gaps == letter_gaps(watch_words("Hush, little baby").syllables)
  })
}

test "an accent stays clear of the letters beside it" with scenarios {
  typed = each("mī-ļā dī-ķis", "l'île île", "lĩl lĩ-l", "lī īl")
  shown = typed.replace("-", "")
  with_tool(() => {
    expect as_read(shown.replace(" ", ""), letter_gaps(watch_words(typed).syllables)) == shown
  })
}

fn watch_words(typed: Str) -> Seen {
  viewer.watch(run_command("", input: "tempo: 60\n{typed}").stdout)
}
