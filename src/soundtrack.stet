// Plans what's heard during a show.
import ./countdown { Countdown }
import ./problem { Problem }
import ./show { Show }
import ./timeline { Syllable, Tone }

// These are in milliseconds.
const closing_silence = 1000
const count_length = 200
const max_length = 30 * 60_000

// It starts at the animation's 0:00. The counts give the singers their first note.
pub type Soundtrack {
  pub readonly melody: List<Tone>,
  pub readonly counts: List<Tone>,
  pub readonly length: Int,
}

spec fn singing_ends(show: Show) -> Int { show.syllables.last()?.end else 0 }

spec fn is_in_silence(tone: Tone, syllables: [Syllable]) -> Bool {
  tone.start >= 0
    and every syllable in syllables { syllable.end <= tone.start or tone.end <= syllable.start }
}

pub fn plan(show: Show) -> Soundtrack {
  claim succeeds
    == (show.syllables.any(syllable => syllable.tones.size > 0)
      and singing_ends(show) + 1000 <= 1_800_000)
  claim if succeeds {
    result.melody == show.syllables.flat_map(syllable => syllable.tones)
  }

  claim if succeeds { result.length == singing_ends(show) + 1000 }

  // No count sounds before the animation starts, or while anything is being sung.
  claim if succeeds {
    every tone in result.counts { is_in_silence(tone, show.syllables) }
  }

  if show.syllables.all(syllable => syllable.tones.is_empty()) {
    message =
      "nothing that's sung has a tune, so there's no sound. Add a line such as \"tune: C D E\""
    fail Problem { source_line: none, message }
  }

  length = show.syllables[show.syllables.size - 1].end + closing_silence
  if length > max_length {
    fail Problem { source_line: none, message: "the sound would last over 30 minutes" }
  }

  Soundtrack {
    melody: show.syllables.flat_map(syllable => syllable.tones),
    counts: show.countdowns.flat_map(count_in => count_tones(count_in, show.syllables)),
    length,
  }
}

fn count_tones(count_in: Countdown, syllables: [Syllable]) -> List<Tone> {
  proved require count_in.step >= 400
  claim every tone in result {
    count_in.start <= tone.start and tone.end <= count_in.start + 3 * count_in.step
  }

  coming = syllables[syllables.partition_point(syllable => syllable.start <= count_in.start)]
  first = coming.tones.first() else return []
  List.filled_by(countdown.counts, count => {
    start = count_in.start + count * count_in.step
    Tone { pitch: first.pitch, start, end: start + count_length }
  })
}
