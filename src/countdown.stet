// Counts the singers in, at the start and after each long pause.
import ./phrasing { long_pause }
import ./timeline { Syllable }

pub const counts = 3

// Each count lasts `step`, and the singing starts as the last one ends.
pub data Countdown { start: Int, step: Int }

spec fn end_of(countdown: Countdown) -> Int { countdown.start + 3 * countdown.step }

spec fn follows_long_pause(syllables: [Syllable], at: Int) -> Bool {
  (syllables.get(at)?.start else 0) - (syllables.get(at - 1)?.end else 0) >= 4000
}

// Three counts end as the syllable starts, and are slow enough to read. Each is one of the
// syllable's beats, or a group of quick ones, or an equal share of a slow one.
spec fn leads_up_to(countdown: Countdown, syllable: Syllable) -> Bool {
  is_in_time = if syllable.beat < 400 {
    syllable.beat > 0 and countdown.step % syllable.beat == 0
  } else if syllable.beat <= 1333 {
    countdown.step == syllable.beat
  } else {
    countdown.step == syllable.beat / syllable.beat.ceil_div(1333)
  }

  end_of(countdown) == syllable.start and 400 <= countdown.step <= 1333 and is_in_time
}

// One countdown leads up to each syllable that follows four seconds of silence. There are no
// others.
pub spec fn counts_in(found: [Countdown], syllables: [Syllable]) -> Bool {
  found.size == range_list(0, syllables.size).count(at => follows_long_pause(syllables, at))
    and every at, syllable in syllables {
      if follows_long_pause(syllables, at) {
        any countdown in found { leads_up_to(countdown, syllable) }
      }
    }
}

// No countdown runs before the animation starts, or while anything is being sung.
pub spec fn keep_to_silence(found: [Countdown], syllables: [Syllable]) -> Bool {
  every countdown in found {
    countdown.start >= 0 and every syllable in syllables {
      syllable.end <= countdown.start or end_of(countdown) <= syllable.start
    }
  }
}

pub fn countdowns(syllables: [Syllable]) -> List<Countdown> {
  proved require timeline.in_order(syllables)
  claim counts_in(result, syllables)
  claim keep_to_silence(result, syllables)
  claim every countdown in result { countdown.step >= 400 }

  var found = List<Countdown>()
  for at, syllable in syllables {
    silent_since = if at == 0 { 0 } else { syllables[at - 1].end }
    if syllable.start - silent_since >= long_pause {
      step = step_for(syllable.beat)
      found.push(Countdown { start: syllable.start - counts * step, step })
    }
  }

  found
}

const shortest_step = 400
const longest_step = long_pause / counts

// Counts in the beats that are about to be sung, or in a multiple or a share of them if they're too
// quick to read or too slow to fit in the pause.
fn step_for(beat: Int) -> Int {
  require beat > 0
  claim shortest_step <= result <= longest_step
  claim if shortest_step <= beat <= longest_step { result == beat }

  if beat < shortest_step {
    shortest_step.round_up(beat)
  } else {
    beat / beat.ceil_div(longest_step)
  }
}
