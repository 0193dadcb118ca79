// Fixed cases of --wav and --sound.
import codec
import server/scenarios { CommandResult, read_file, run_command, write_file }
import ../command { no_tune, refusal, saved, with_tool }
import ../listener { Expected }

test "the WAV counts the singers in, and plays the tune" with scenarios {
  counts = [2000, 3000, 4000].map(start => Expected {
    hertz: 440.0,
    start,
    end: start + 200,
    is_count: true,
  })

  melody = [
    Expected { hertz: 440.0, start: 5000, end: 6000 },
    Expected { hertz: 329.63, start: 6000, end: 7000 },
  ]
  with_tool(() => {
    expect run_command("--wav -o hush.wav", input: "tempo: 60\ntune: A E\nHush now\n")
      == CommandResult {}
    listener.expect_to_hear(saved("hush.wav"), counts + melody, length: 8000)
  })
}

test "--sound gives the same picture and warnings, with the WAV inside" with scenarios {
  song = "tempo: 90\n[a]\ntune: A E~F\nHush now\n[b]\nsleep"
  with_tool(() => {
    plain = run_command("--rows 2 --lead 6s", input: song)
    sounded = run_command("--rows 2 --lead 6s --sound", input: song)
    expect sounded.exit_code == 0 and sounded.stderr == plain.stderr and plain.stderr != ""
    expect sounded.stdout.starts_with(plain.stdout.trim_suffix("</svg>\n"))
    expect sounded.stdout.ends_with("</svg>\n") and not plain.stdout.contains("<script")

    _ = run_command("--rows 2 --lead 6s --wav -o out", input: song)
    expect sounded.stdout.contains("src=\"data:audio/wav;base64,{codec.base64(saved("out"))}\"")
  })
}

test "a song that can't be sounded is refused, with no warnings and no output" with scenarios {
  option = each("--wav", "--sound")
  (words, message) = each(
    ("Hush now\n", no_tune),
    ("Hush: now", no_tune),
    ("tune: A E\nHush: now(1794)", "the sound would last over 30 minutes"),
  )
  with_tool(() => {
    write_file("out", "old")
    expect run_command("{option} {each("", "-o out")}", input: "tempo: 60\n{words}")
      == refusal(1, message)
    expect read_file("out") == "old"
    expect run_command("", input: "tempo: 60\n{words}").exit_code == 0
  })
}

test "a song of rests has no sound either" with scenarios {
  with_tool(() => {
    expect run_command(each("--wav", "--sound"), input: "tempo: 60\n_")
      == refusal(1, "the song has nothing to sing")
  })
}
