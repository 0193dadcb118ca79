// Fixed cases of options, files and exit codes. Those about what a song says are in cases/.
import codec
import server/scenarios { CommandResult, read_file, run_command, write_file }
import ./command { expect_sheet, hush, no_tune, refusal, saved, with_tool }
import ./listener { Expected }
import ./spacing { as_read, letter_gaps }
import ./viewer { Seen }

test "the cue sheet says what happens when" with scenarios {
  sheet = """
    page 1
      0:00.000 to 0:10.200  Hush, baby.
        0:05.000  Hush,
        0:06.000  ba
        0:07.000  by.

    """
  expect_sheet(hush, sheet)
}

test "the WAV counts the singers in, and plays the tune" with scenarios {
  counts = [2000, 3000, 4000].map(start => Expected {
    hertz: 440.0,
    start,
    end: start + 200,
    is_count: true,
  })

  melody = [
    Expected { hertz: 440.0, start: 5000, end: 6000 },
    Expected { hertz: 329.63, start: 6000, end: 7000 },
  ]
  with_tool(() => {
    expect run_command("--wav -o hush.wav", input: "tempo: 60\ntune: A E\nHush now\n")
      == CommandResult {}
    listener.expect_to_hear(saved("hush.wav"), counts + melody, length: 8000)
  })
}

test "--sound gives the same picture and warnings, with the WAV inside" with scenarios {
  song = "tempo: 90\n[a]\ntune: A E~F\nHush now\n[b]\nsleep"
  with_tool(() => {
    plain = run_command("--rows 2 --lead 6s", input: song)
    sounded = run_command("--rows 2 --lead 6s --sound", input: song)
    expect sounded.exit_code == 0 and sounded.stderr == plain.stderr and plain.stderr != ""
    expect sounded.stdout.starts_with(plain.stdout.trim_suffix("</svg>\n"))
    expect sounded.stdout.ends_with("</svg>\n") and not plain.stdout.contains("<script")

    _ = run_command("--rows 2 --lead 6s --wav -o out", input: song)
    expect sounded.stdout.contains("src=\"data:audio/wav;base64,{codec.base64(saved("out"))}\"")
  })
}

test "a song that can't be sounded is refused, with no warnings and no output" with scenarios {
  option = each("--wav", "--sound")
  (words, message) = each(
    ("Hush now\n", no_tune),
    ("Hush: now", no_tune),
    ("tune: A E\nHush: now(1794)", "the sound would last over 30 minutes"),
  )
  with_tool(() => {
    write_file("out", "old")
    expect run_command("{option} {each("", "-o out")}", input: "tempo: 60\n{words}")
      == refusal(1, message)
    expect read_file("out") == "old"
    expect run_command("", input: "tempo: 60\n{words}").exit_code == 0
  })
}

test "a song of rests has no sound either" with scenarios {
  with_tool(() => {
    expect run_command(each("--wav", "--sound"), input: "tempo: 60\n_")
      == refusal(1, "the song has nothing to sing")
  })
}

test "only one kind of output can be asked for" with scenarios {
  options = each("--cues --wav", "--cues --sound", "--sound --wav", "--cues --wav --sound")
  with_tool(() => {
    expect run_command("hush.song {options}")
      == refusal(2, "choose just one of --cues, --wav and --sound (see --help)")
  })
}

test "a mistake in the song exits with 1" with scenarios {
  with_tool(() => {
    expect run_command("--cues", input: "tempo: 60\nla _ ?\n")
      == refusal(1, "line 2: \"?\" has a syllable with no letters")
  })
}

test "a missing file exits with 2" with scenarios {
  with_tool(() => {
    expect run_command("x") == refusal(2, "\"x\": no such file or folder")
  })
}

test "the limit on notes covers all of the parts together" with scenarios {
  verses = "order: a, a\ntempo: 60\n[a]\nla _"
  advice = "If it should, raise --max-notes"
  with_tool(() => {
    expect run_command("--max-notes 4", input: verses).exit_code == 0
    expect run_command("--max-notes 3", input: verses)
      == refusal(1, "the song unfolds to more than 3 notes. {advice}")
    expect run_command("", input: "tempo: 60\n|: _ :|x100000 la")
      == refusal(1, "the song unfolds to more than 100000 notes. {advice}")
  })
}

test "the animation is printed or saved" with scenarios {
  with_tool(() => {
    printed = run_command("hush.song").stdout
    expect printed.starts_with("<svg ") and printed.contains("<desc>Hush, baby.</desc>")
    expect printed.count("id=\"dot\"") == 1 and printed.count("class=\"count\"") == 3
    expect run_command("hush.song -o hush.svg") == CommandResult {}
    expect read_file("hush.svg") == printed and read_file("hush.song") == hush
  })
}

test "the song is never overwritten" with scenarios {
  with_tool(() => {
    expect run_command("hush.song -o ./hush.song") == refusal(2, "--out would overwrite the song")
    expect read_file("hush.song") == hush
  })
}

test "a song that's refused leaves the old output alone" with scenarios {
  with_tool(() => {
    write_file("hush.svg", "old")
    expect run_command("-o hush.svg", input: "") == refusal(1, "the song has nothing to sing")
    expect read_file("hush.svg") == "old"
  })
}

test "a kill, a power cut or a failing disk leaves the old output or the new" with scenarios {
  with_tool(() => {
    expect run_command("hush.song --cues -o out") == CommandResult {}
    scenarios.check_all_or_nothing("hush.song -o out")
  })
}

test "the song's words are escaped" with scenarios {
  with_tool(() => {
    printed = run_command("", input: "title: Me & you\ntempo: 60\nR&B").stdout
    expect printed.contains("<title>Me &amp; you</title>")
      and printed.contains("<desc>R&amp;B</desc>")
  })
}

test "the dot doesn't wait on a word of the coming verse" with scenarios {
  song = """
    tempo: 60
    [one]
    Hush now, dear.
    Close your eyes.
    Stars are out.
    Time to sleep. _(3)
    [two]
    Moon is high.
    Winds are still.
    Birds are home.
    Say good night.
    """
  sheet = """
    page 1
      0:00.000 to 0:14.400  Hush now, dear.
        0:05.000  Hush
        0:06.000  now,
        0:07.000  dear.
      0:00.000 to 0:14.400  Close your eyes.
        0:08.000  Close
        0:09.000  your
        0:10.000  eyes.
      0:00.000 to 0:14.400  Stars are out.
        0:11.000  Stars
        0:12.000  are
        0:13.000  out.
      0:00.000 to 0:17.000  Time to sleep.
        0:14.000  Time
        0:15.000  to
        0:16.000  sleep.
    page 2
      0:15.000 to 0:33.200  Moon is high.
        0:20.000  Moon
        0:21.000  is
        0:22.000  high.
      0:15.000 to 0:33.200  Winds are still.
        0:23.000  Winds
        0:24.000  are
        0:25.000  still.
      0:15.000 to 0:33.200  Birds are home.
        0:26.000  Birds
        0:27.000  are
        0:28.000  home.
      0:17.600 to 0:33.200  Say good night.
        0:29.000  Say
        0:30.000  good
        0:31.000  night.

    """
  expect_sheet(song, sheet)
  with_tool(() => {
    dot = viewer.watch(run_command("", input: song).stdout).dot
    for time in [17_300.0, 17_600.0, 18_700.0] { expect dot.ball_at(time).opacity == 0.0 }
    for time in [16_000.0, 17_000.0, 20_000.0] { expect dot.ball_at(time).opacity == 1.0 }
  })
}

test "words stand apart, and each is drawn as if it were one syllable" with scenarios {
  with_tool(() => {
    gaps = letter_gaps(watch_words("Hush, lit-tle ba-by").syllables)
    expect as_read("Hush,littlebaby", gaps) == "Hush, little baby"
    expect gaps == letter_gaps(watch_words("Hush, little baby").syllables)
  })
}

test "an accent stays clear of the letters beside it" with scenarios {
  typed = each("mī-ļā dī-ķis", "l'île île", "lĩl lĩ-l", "lī īl")
  shown = typed.replace("-", "")
  with_tool(() => {
    expect as_read(shown.replace(" ", ""), letter_gaps(watch_words(typed).syllables)) == shown
  })
}

fn watch_words(typed: Str) -> Seen {
  viewer.watch(run_command("", input: "tempo: 60\n{typed}").stdout)
}

const twinkle: [u8] = embed "../songs/twinkle.song"
const frere_jacques: [u8] = embed "../songs/frere-jacques.song"

test "the sample songs break at their phrases, and no line is late" with scenarios {
  (song, phrase) = each((twinkle, "how I wonder what you are!"), (frere_jacques, "Brother John?"))
  with_tool(() => {
    write_file("sample.song", song)
    ran = run_command("sample.song")
    expect ran.stderr == "" and ran.stdout.contains("<desc>{phrase}</desc>")
  })
}

test "the sample songs have a tune for every part" with scenarios {
  with_tool(() => {
    write_file("sample.song", each(twinkle, frere_jacques))
    expect run_command("sample.song --wav -o sample.wav") == CommandResult {}
  })
}
