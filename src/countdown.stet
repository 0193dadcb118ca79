// Counts the singers in, at the start and after each long pause.
import ./phrasing { long_pause }
import ./timeline { Syllable }

pub const counts = 3

// Each count lasts `step`, and the singing starts as the last one ends.
pub data Countdown { start: Int, step: Int }

pub fn Countdown.end(self) -> Int { @start + counts * @step }

pub fn countdowns(syllables: [Syllable]) -> List<Countdown> {
  proved require timeline.in_order(syllables)

  // A countdown leads up to every syllable that follows four seconds of silence.
  claim every at, syllable in syllables {
    syllable.start - (syllables.get(at - 1)?.end else 0) < 4000
      or any countdown in result { countdown.step > 0 and countdown.end() == syllable.start }
  }

  // None runs while anything is being sung.
  claim every countdown in result {
    every syllable in syllables {
      syllable.end <= countdown.start or countdown.end() <= syllable.start
    }
  }

  var found = List<Countdown>()
  for at, syllable in syllables {
    silent_since = if at == 0 { 0 } else { syllables[at - 1].end }
    if syllable.start - silent_since >= long_pause {
      step = step_for(syllable.beat)
      found.push(Countdown { start: syllable.start - counts * step, step })
    }
  }

  found
}

const shortest_step = 400
const longest_step = long_pause / counts

// Counts in the beats that are about to be sung, or in a multiple or a share of them if they're too
// quick to read or too slow to fit in the pause.
fn step_for(beat: Int) -> Int {
  require beat > 0
  claim 0 < result <= longest_step

  if beat < shortest_step {
    shortest_step.round_up(beat)
  } else {
    beat / beat.ceil_div(longest_step)
  }
}
