// Fixed cases of late lines and likely slips.
import server/scenarios { run_command }
import ../command { expect_sheet, warned, with_tool }

test "a line that can't be shown early enough is reported" with scenarios {
  quick = "tempo: 60\n[a]\nOne\n[b]\ntwo(1.5)\n[c]\nthree"
  with_tool(() => {
    late = run_command("--rows 2", input: quick)
    expect late.exit_code == 0 and late.stdout.contains("three")
    expect late.stderr
      == "bouncing-dot: warning: line 7: \"three\" at 0:07.500 is shown 1.5s ahead, not 2s\n"
    expect run_command("--rows 2 --lead 1.5s", input: quick).stderr == ""
    expect run_command("--rows 3 --lead 30s", input: quick).stderr == ""
  })
}

test "a misspelled setting is sung, with a warning" with scenarios {
  song = "tempo: 60\n[chorus]\nHush(2) now(2)\n[v2]\nrythm: chorus\nSleep tight\n"
  sheet = """
    page 1
      0:00.000 to 0:14.200  Hush now
        0:05.000  Hush
        0:07.000  now
      0:00.000 to 0:14.200  rythm: chorus Sleep tight
        0:09.000  rythm:
        0:10.000  chorus
        0:11.000  Sleep
        0:12.000  tight

    """
  expect_sheet(song, sheet, ["line 5: \"rythm:\" isn't a setting, so it's sung"])
}

test "a label is one word of letters, however its accents and spaces are typed" with scenarios {
  word = each("Chorus", "A", "Refrão", "Refra\u{303}o")
  line = each("{word}:", " \t{word}: la said: la", "{word}\u{a0} :la")
  with_tool(() => {
    ran = run_command("--cues", input: "tempo: 60\n{line}")
    expect ran.exit_code == 0
    expect ran.stderr == warned(["line 2: \"{word}:\" isn't a setting, so it's sung"])
  })
}

test "other colons bring no warning" with scenarios {
  line = each(
    "She said: hush",
    "Hush(1): sleep",
    "Cho-rus: sleep",
    "Don't: sleep",
    "2nd: sleep",
    ":hush",
    "hush # Chorus: softly",
    "|: hush\nnow :|",
    "|: hush\nnow :|x3 said:",
  )
  with_tool(() => {
    ran = run_command("--cues", input: "tempo: 60\n{line}")
    expect ran.exit_code == 0 and ran.stderr == ""
  })
}

test "a verse that the order leaves out brings a warning" with scenarios {
  song = "tempo: 60\norder: verse 1\n[Verse 1]\nHush(2) now(2)\n[Verse 2]\nSleep tight\n"
  sheet = """
    page 1
      0:00.000 to 0:10.200  Hush now
        0:05.000  Hush
        0:07.000  now

    """
  expect_sheet(song, sheet, ["line 5: [Verse 2] isn't in the order, so it isn't sung"])
}

test "a part with no tune brings a warning, in a song that has one" with scenarios {
  song = "tempo: 60\n[sung]\ntune: E C\nHush now.\n[spoken]\nGood night.\n"
  sheet = """
    page 1
      0:00.000 to 0:10.200  Hush now.
        0:05.000  Hush  E4
        0:06.000  now.  C4
      0:00.000 to 0:10.200  Good night.
        0:07.000  Good
        0:08.000  night.

    """
  expect_sheet(song, sheet, ["line 5: this part has no tune, so it's silent"])
}

test "only sung parts with syllables are called silent, and only for a sung tune" with scenarios {
  silent = "this part has no tune, so it's silent"
  unsung = "isn't in the order, so it isn't sung"
  (song, messages): (Str, List<Text>) = each(
    (
      "Hush:\n[a]\ntune: C\nla",
      ["line 1: {silent}", "line 2: \"Hush:\" isn't a setting, so it's sung"],
    ),
    (
      "order: b, a, b\n[a]\ntune: C\nla\n[b]\nlo(4)\n[c]\nlu",
      ["line 6: {silent}", "line 8: [c] {unsung}"],
    ),
    ("[a]\ntune: C\nla\n[pause]\n_\n[b]\nrhythm: a\nlo", []),
    ("order: b\n[a]\ntune: C\nla\n[b]\nlo", ["line 3: [a] {unsung}"]),
    ("[pause]\ntune:\n_\n[a]\nla", []),
  )
  with_tool(() => {
    ran = run_command("--cues", input: "tempo: 60\n{song}")
    expect ran.exit_code == 0 and ran.stderr == warned(messages)
  })
}

test "likely slips come once each, in the file's order, before late lines" with scenarios {
  song = """
    tempo: 60
    order: b, a, b
    [Old  TUNE]
    Unsung:
    [a]
    rhythm: old tune
    One:
    [pause]
    _
    [b]
    Two:
    """
  with_tool(() => {
    ran = run_command(each("--rows 2", "--rows 2 --cues"), input: song)
    expect ran.exit_code == 0
    expect ran.stderr == warned([
      "line 3: [Old  TUNE] isn't in the order, so it isn't sung",
      "line 7: \"One:\" isn't a setting, so it's sung",
      "line 8: [pause] isn't in the order, so it isn't sung",
      "line 11: \"Two:\" isn't a setting, so it's sung",
      "line 11: \"Two:\" at 0:07.000 is shown 1s ahead, not 2s",
    ])
  })
}

test "a late line is still in the cue sheet" with scenarios {
  song = """
    tempo: 60
    [a]
    One
    [b]
    two(1.5)
    [c]
    three
    """
  sheet = """
    page 1
      0:00.000 to 0:06.000  One
        0:05.000  One
      0:00.000 to 0:08.700  two
        0:06.000  two
    page 2
      0:06.000 to 0:09.700  three
        0:07.500  three

    """
  late = "line 7: \"three\" at 0:07.500 is shown 1.5s ahead, not 2s"
  expect_sheet(song, sheet, [late], options: "--rows 2")
}
