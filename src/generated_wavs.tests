// Listens to the WAVs of generated songs, and compares them with the model and with the picture.
import server/scenarios { CommandResult, run_command }
import ./command { no_tune, refusal, saved, with_tool }
import ./listener { Expected }
import ./model { FewSteps, LeadSeconds, Order, Score, Slur, Step, Sung }
import ./viewer { Seen }

test "the WAV of any song plays each pitch and count on time, and nothing else" (
  first: Slur,
  steps: FewSteps,
  order: Order,
  lead: LeadSeconds,
) with scenarios {
  score = Score([Step.tune(first)] + steps, order)
  sung = score.sung(intro: 1000 * max(lead, 5))
  with_tool(() => {
    ran = run_command("--wav --lead {lead}s -o out", input: score.text)
    if sung.is_empty() {
      expect ran == refusal(1, "the song has nothing to sing")
    } else if sung.all(syllable => syllable.tones.is_empty()) {
      expect ran == refusal(1, no_tune)
    } else if sung[sung.size - 1].end + 1000 > 30 * 60_000 {
      expect ran == refusal(1, "the sound would last over 30 minutes")
    } else {
      drawn = run_command("--lead {lead}s", input: score.text)
      expect ran == CommandResult { stderr: drawn.stderr }
      sounds = sounds_for(viewer.watch(drawn.stdout), sung)
      listener.expect_to_hear(saved("out"), sounds, length: sung[sung.size - 1].end + 1000)
    }
  })
}

// The model's pitches, and a count for each number that lights up in the picture.
fn sounds_for(seen: Seen, sung: [Sung]) -> List<Expected> {
  var sounds = sung
    .flat_map(syllable => syllable.tones)
    .map(tone => Expected { hertz: hertz_of(tone.pitch), start: tone.start, end: tone.end })
  for count in seen.counts {
    start = count.lights_up
    coming = sung.first_where(syllable => syllable.start > start)?.tones.first() else continue
    sounds.push(Expected { hertz: hertz_of(coming.pitch), start, end: start + 200, is_count: true })
  }

  sounds.sorted_by(sound => sound.start)
}

fn hertz_of(pitch: Str) -> F64 {
  match pitch {
    "Bb2" => 116.54
    "F#4" => 369.99
    "G4" => 392.0
    "A4" => 440.0
    "C#6" => 1108.73
    else => panic("the model has no other pitch")
  }
}
