// When the dot hops.
import ./phrasing
import ./timeline { Syllable }

// `from` and `to` are positions among the song's syllables. Where the dot has nothing to wait on,
// it comes from nowhere, and drops in from above. Unless it hops on from `to`, it starts to fade as
// that syllable ends, and has vanished at `faded`.
pub data Hop { from: Size?, to: Size, takes_off: Int, lands: Int, faded: Int }

// On a longer note the dot sits still for a while, since a slower hop would look like drifting.
const longest_flight = 1200

// How long the dot takes to appear as it drops in, and to vanish when the singing stops.
pub const fade = 500

// For each syllable, `replaced` says when another line starts to appear in its row, if one does.
pub fn hops(syllables: [Syllable], replaced: [Int?]) -> List<Hop> {
  proved require timeline.in_order(syllables)
  proved require syllables.all(syllable => syllable.start >= fade)
  proved require replaced.size == syllables.size
  proved require every at, syllable in syllables { not is_before(replaced[at], syllable.end) }
  claim follows(result, syllables, replaced)
  claim every at in 0..replaced.size {
    if replaced[at] is some(time) { has_left(result, at, time) }
  }

  var route = List<Hop>()
  for at, syllable in syllables {
    earliest = if at == 0 { 0 } else { syllables[at - 1].start }
    takes_off = max(earliest, syllable.start - longest_flight)
    drops_in = at == 0
      or phrasing.is_long_pause(syllables[at - 1], syllable)
      or (replaced[at - 1] is some(time) and time < takes_off)
    var faded = syllable.end + fade
    if replaced[at] is some(time) { faded = min(faded, time) }
    route.push(Hop {
      from: if drops_in { none } else { at - 1 },
      to: at,
      takes_off,
      lands: syllable.start,
      faded,
    })
  }

  route
}

// The dot lands on every syllable exactly once, in order and as it starts. It never takes off
// before it has landed, or vanishes while the syllable is sung.
pub spec fn follows(route: [Hop], syllables: [Syllable], replaced: [Int?]) -> Bool {
  route.size == syllables.size and replaced.size == syllables.size and every at, hop in route {
    hop.to == at
      and 0 <= hop.takes_off < hop.lands
      and hop.lands == syllables[at].start
      and syllables[at].end <= hop.faded
      and if at == 0 {
        is_drop(hop)
      } else {
        starts_smoothly(hop, route[at - 1], syllables[at - 1].end, replaced[at - 1])
      }
  }
}

// A hop starts from the syllable before. After four seconds of silence, or if another line has
// taken that syllable's row, the dot vanishes first and drops in instead.
spec fn starts_smoothly(hop: Hop, before: Hop, silent_since: Int, replaced: Int?) -> Bool {
  if hop.lands - silent_since >= 4000 or is_before(replaced, hop.takes_off) {
    before.faded <= hop.takes_off and is_drop(hop)
  } else {
    before.lands <= hop.takes_off and hop.from is some(from) and from == before.to
  }
}

// It has time to be fully visible as it lands.
spec fn is_drop(hop: Hop) -> Bool { hop.from is none and hop.takes_off + fade <= hop.lands }

spec fn is_before(event: Int?, time: Int) -> Bool { event is some(happens) and happens < time }

// By this time the dot has taken off from the syllable at this position, or has vanished there.
pub spec fn has_left(route: [Hop], at: Int, time: Int) -> Bool {
  if route.get(at + 1) is some(next) and next.from is not none { return next.takes_off <= time }
  route.get(at) is some(hop) and hop.faded <= time
}
