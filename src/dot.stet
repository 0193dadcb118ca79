// When the dot hops.
import ./phrasing
import ./timeline { Syllable }

// `from` and `to` are positions among the song's syllables. At the start and after a long pause the
// dot comes from nowhere, and drops in from above.
pub data Hop { from: Size?, to: Size, takes_off: Int, lands: Int }

// On a longer note the dot sits still for a while, since a slower hop would look like drifting.
const longest_flight = 1200

// How long the dot takes to appear as it drops in, and to vanish when the singing stops.
pub const fade = 500

pub fn hops(syllables: [Syllable]) -> List<Hop> {
  proved require timeline.in_order(syllables)
  proved require syllables.all(syllable => syllable.start >= fade)
  claim follows(result, syllables)

  var route = List<Hop>()
  for at, syllable in syllables {
    earliest = if at == 0 { 0 } else { syllables[at - 1].start }
    drops_in = at == 0 or phrasing.is_long_pause(syllables[at - 1], syllable)
    route.push(Hop {
      from: if drops_in { none } else { at - 1 },
      to: at,
      takes_off: max(earliest, syllable.start - longest_flight),
      lands: syllable.start,
    })
  }

  route
}

// The dot lands on every syllable exactly once, in order and as it starts, and never takes off
// before it has landed.
pub spec fn follows(route: [Hop], syllables: [Syllable]) -> Bool {
  route.size == syllables.size and every at, hop in route {
    hop.to == at
      and 0 <= hop.takes_off < hop.lands
      and hop.lands == syllables[at].start
      and (at == 0 or route[at - 1].lands <= hop.takes_off)
      and starts_smoothly(hop, syllables)
  }
}

// A hop starts from the syllable before. At the start and after four seconds of silence the dot
// drops in instead, with time to have vanished first and to be fully visible as it lands.
spec fn starts_smoothly(hop: Hop, syllables: [Syllable]) -> Bool {
  has_time_to_appear = hop.takes_off + fade <= hop.lands
  before = syllables.get(hop.to - 1) else return hop.from is none and has_time_to_appear
  if hop.lands - before.end >= 4000 {
    hop.from is none and before.end + fade <= hop.takes_off and has_time_to_appear
  } else {
    hop.from is some(from) and from == hop.to - 1
  }
}

// By this time the dot has taken off from the syllable at this position, or has vanished there.
pub spec fn has_left(route: [Hop], syllables: [Syllable], at: Int, time: Int) -> Bool {
  if route.get(at + 1) is some(next) and next.from is not none { return next.takes_off <= time }
  syllables.get(at) is some(syllable) and syllable.end + fade <= time
}
