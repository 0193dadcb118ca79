// Fixed cases of options, files and exit codes. Those about what a song says are in cases/.
import server/scenarios { CommandResult, read_file, run_command, write_file }
import ./command { expect_sheet, hush, refusal, with_tool }

test "the cue sheet says what happens when" with scenarios {
  sheet = """
    page 1
      0:00.000 to 0:10.200  Hush, baby.
        0:05.000  Hush,
        0:06.000  ba
        0:07.000  by.

    """
  expect_sheet(hush, sheet)
}

test "the first song in README.md gives the cue sheet that's shown there" with scenarios {
  song = """
    title: Hush
    tempo: 60
    Hush, lit(.5)-tle(.5) ba-by(2),
    don't say a word(3).
    """
  sheet = """
    page 1
      0:00.000 to 0:17.200  Hush, little baby,
        0:05.000  Hush,
        0:06.000  lit
        0:06.500  tle
        0:07.000  ba
        0:08.000  by,
      0:00.000 to 0:17.200  don't say a word.
        0:10.000  don't
        0:11.000  say
        0:12.000  a
        0:13.000  word.

    """
  expect_sheet(song, sheet)
}

test "only one kind of output can be asked for" with scenarios {
  options = each("--cues --wav", "--cues --sound", "--sound --wav", "--cues --wav --sound")
  with_tool(() => {
    expect run_command("hush.song {options}")
      == refusal(2, "choose just one of --cues, --wav and --sound (see --help)")
  })
}

test "a mistake in the song exits with 1" with scenarios {
  with_tool(() => {
    expect run_command("--cues", input: "tempo: 60\nla _ ?\n")
      == refusal(1, "line 2: \"?\" has a syllable with no letters")
  })
}

test "a missing file exits with 2" with scenarios {
  with_tool(() => {
    expect run_command("x") == refusal(2, "\"x\": no such file or folder")
  })
}

test "the limit on notes covers all of the parts together" with scenarios {
  verses = "order: a, a\ntempo: 60\n[a]\nla _"
  advice = "If it should, raise --max-notes"
  with_tool(() => {
    expect run_command("--max-notes 4", input: verses).exit_code == 0
    expect run_command("--max-notes 3", input: verses)
      == refusal(1, "the song unfolds to more than 3 notes. {advice}")
    expect run_command("", input: "tempo: 60\n|: _ :|x100000 la")
      == refusal(1, "the song unfolds to more than 100000 notes. {advice}")
  })
}

test "the limit on notes counts each pitch of a slur" with scenarios {
  with_tool(() => {
    expect run_command("--cues --max-notes 4", input: "tempo: 60\ntune: C~D~E F\nHush _ now\n")
      == refusal(1, "the song unfolds to more than 4 notes. If it should, raise --max-notes")
  })
}

test "the animation is printed or saved" with scenarios {
  with_tool(() => {
    printed = run_command("hush.song").stdout
    expect printed.starts_with("<svg ") and printed.contains("<desc>Hush, baby.</desc>")
    expect printed.count("id=\"dot\"") == 1 and printed.count("class=\"count\"") == 3
    expect run_command("hush.song -o hush.svg") == CommandResult {}
    expect read_file("hush.svg") == printed and read_file("hush.song") == hush
  })
}

test "the song is never overwritten" with scenarios {
  with_tool(() => {
    expect run_command("hush.song -o ./hush.song") == refusal(2, "--out would overwrite the song")
    expect read_file("hush.song") == hush
  })
}

test "a song that's refused leaves the old output alone" with scenarios {
  with_tool(() => {
    write_file("hush.svg", "old")
    expect run_command("-o hush.svg", input: "") == refusal(1, "the song has nothing to sing")
    expect read_file("hush.svg") == "old"
  })
}

test "a kill, a power cut or a failing disk leaves the old output or the new" with scenarios {
  with_tool(() => {
    expect run_command("hush.song --cues -o out") == CommandResult {}
    scenarios.check_all_or_nothing("hush.song -o out")
  })
}

const twinkle: [u8] = embed "../songs/twinkle.song"
const frere_jacques: [u8] = embed "../songs/frere-jacques.song"

test "the sample songs break at their phrases, and no line is late" with scenarios {
  (song, phrase) = each((twinkle, "how I wonder what you are!"), (frere_jacques, "Brother John?"))
  with_tool(() => {
    write_file("sample.song", song)
    ran = run_command("sample.song")
    expect ran.stderr == "" and ran.stdout.contains("<desc>{phrase}</desc>")
  })
}

test "the sample songs have a tune for every part" with scenarios {
  with_tool(() => {
    write_file("sample.song", each(twinkle, frere_jacques))
    expect run_command("sample.song --wav -o sample.wav") == CommandResult {}
  })
}
