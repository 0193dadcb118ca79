// When the dot hops, and when it vanishes.
import ./lines { Line }
import ./pages { Showing }
import ./phrasing
import ./timeline { Syllable }

pub data Fade { start: Int, end: Int }

// There's a hop to each syllable. It comes from the syllable before, unless the dot was out of
// sight. Then the dot drops in from above, and fades in on the way.
pub data Hop {
  takes_off: Int,
  lands: Int,
  fade_in: Fade?,
  fade_out: Fade?,  // where it has landed, if it can't wait there for the next hop
}

pub fn Hop.drops_in(self) -> Bool { @fade_in is not none }

// On a longer note the dot sits still for a while, since a slower hop would look like drifting.
const longest_flight = 1200

// How long the dot takes to appear as it drops in, and to vanish when the singing stops.
const fade_time = 500

// There's a showing for each line.
pub fn hops(syllables: [Syllable], song_lines: [Line], showings: [Showing]) -> List<Hop> {
  proved require timeline.in_order(syllables)
  proved require syllables.all(syllable => syllable.start >= fade_time)
  proved require lines.covers(song_lines, syllables.size) and showings.size == song_lines.size
  proved require every at, line in song_lines {
    not is_before(showings[at].replaced, syllables[line.end - 1].end)
  }

  claim follows(result, syllables)
  claim vanishes_when_due(result, syllables, song_lines, showings)

  var route = List<Hop>()
  for at, line in song_lines {
    invariant route.size == (song_lines.get(at - 1)?.end else 0)
    invariant follows(route, syllables[..route.size])
    invariant vanishes_when_due(route, syllables, song_lines[..at], showings[..at])

    for sung in line.first..line.end {
      invariant route.size == sung and follows(route, syllables[..sung])
      invariant vanishes_when_due(route, syllables, song_lines[..at], showings[..at])
      invariant every done in line.first..sung {
        waits_or_fades(route[done].fade_out, syllables, done, showings[at].replaced)
      }

      takes_off = take_off_time(syllables, sung)
      is_in_sight = route.last() is some(before) and before.fade_out is none
      route.push(Hop {
        takes_off,
        lands: syllables[sung].start,
        fade_in: if is_in_sight { none } else { fade_from(takes_off) },
        fade_out: plan_fade_out(syllables, sung, showings[at].replaced),
      })
    }
  }

  route
}

fn fade_from(start: Int) -> Fade { Fade { start, end: start + fade_time } }

fn take_off_time(syllables: [Syllable], to: Size) -> Int {
  earliest = if to == 0 { 0 } else { syllables[to - 1].start }
  max(earliest, syllables[to].start - longest_flight)
}

// `replaced` is when another line starts to appear in this syllable's row, if one does.
fn plan_fade_out(syllables: [Syllable], at: Size, replaced: Int?) -> Fade? {
  claim waits_or_fades(result, syllables, at, replaced)

  can_wait = syllables.get(at + 1) is some(next)
    and not phrasing.is_long_pause(syllables[at], next)
    and (replaced is not some(time) or take_off_time(syllables, at + 1) <= time)
  if can_wait { return none }

  var fade = fade_from(syllables[at].end)
  if replaced is some(time) { fade.end = min(fade.end, time) }
  fade
}

// The dot lands on every syllable exactly once, in order and as it starts. It never takes off
// before it has landed, or fades while the syllable is sung.
pub spec fn follows(route: [Hop], syllables: [Syllable]) -> Bool {
  route.size == syllables.size and every at, hop in route {
    0 <= hop.takes_off < hop.lands
      and hop.lands == syllables[at].start
      and hop.takes_off == max(syllables.get(at - 1)?.start else 0, hop.lands - 1200)
      and (hop.fade_out is not some(fade) or syllables[at].end == fade.start <= fade.end)
      and if at == 0 { is_drop(hop) } else { starts_smoothly(hop, route[at - 1]) }
  }
}

// A hop starts from the syllable before, unless the dot has vanished there.
spec fn starts_smoothly(hop: Hop, before: Hop) -> Bool {
  if before.fade_out is not none {
    is_drop(hop)
  } else {
    before.lands <= hop.takes_off and hop.fade_in is none
  }
}

// It has half a second to appear, and is fully visible as it lands.
spec fn is_drop(hop: Hop) -> Bool {
  hop.fade_in is some(fade)
    and fade.start == hop.takes_off
    and fade.start + 500 == fade.end <= hop.lands
}

// The dot vanishes after the last syllable, before four seconds of silence, and if another line
// takes its row before it takes off. It never does otherwise, and it's gone before it's due to drop
// in or its row is taken.
pub spec fn vanishes_when_due(
  route: [Hop],
  syllables: [Syllable],
  song_lines: [Line],
  showings: [Showing],
) -> Bool {
  showings.size == song_lines.size and every at, line in song_lines {
    every sung in line.first..line.end {
      route.get(sung) is some(hop)
        and waits_or_fades(hop.fade_out, syllables, sung, showings[at].replaced)
    }
  }
}

spec fn waits_or_fades(fade_out: Fade?, syllables: [Syllable], at: Int, replaced: Int?) -> Bool {
  syllable = syllables.get(at) else return false
  if fade_out is some(fading) and is_before(replaced, fading.end) { return false }
  next = syllables.get(at + 1) else return fade_out is not none
  takes_off = max(syllable.start, next.start - 1200)
  if next.start - syllable.end >= 4000 or is_before(replaced, takes_off) {
    fade_out is some(fade) and fade.end <= takes_off
  } else {
    fade_out is none
  }
}

spec fn is_before(event: Int?, time: Int) -> Bool { event is some(happens) and happens < time }

// By this time the dot has taken off from the syllable at this position, or has vanished there.
pub spec fn has_left(route: [Hop], at: Int, time: Int) -> Bool {
  if route.get(at + 1) is some(next) and next.fade_in is none { return next.takes_off <= time }
  route.get(at)?.fade_out is some(fade) and fade.end <= time
}
