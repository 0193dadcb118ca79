// When the dot hops.
import ./phrasing
import ./timeline { Syllable }

// `from` and `to` are positions among the song's syllables. At the start and after a long pause the
// dot comes from nowhere, and drops in from above.
pub data Hop { from: Size?, to: Size, takes_off: Int, lands: Int }

// On a longer note the dot sits still for a while, since a slower hop would look like drifting.
const longest_flight = 1200

pub fn hops(syllables: [Syllable]) -> List<Hop> {
  proved require timeline.in_order(syllables)
  claim follows(result, syllables)

  var route = List<Hop>()
  for at, syllable in syllables {
    earliest = if at == 0 { 0 } else { syllables[at - 1].start }
    drops_in = at == 0 or phrasing.is_long_pause(syllables[at - 1], syllable)
    route.push(Hop {
      from: if drops_in { none } else { at - 1 },
      to: at,
      takes_off: max(earliest, syllable.start - longest_flight),
      lands: syllable.start,
    })
  }

  route
}

// The dot lands on every syllable exactly once, in order and as it starts, and never takes off
// before it has landed.
pub spec fn follows(route: [Hop], syllables: [Syllable]) -> Bool {
  route.size == syllables.size and every at, hop in route {
    hop.to == at
      and 0 <= hop.takes_off <= hop.lands
      and hop.lands == syllables[at].start
      and (at == 0 or route[at - 1].lands <= hop.takes_off < hop.lands)
  }
}
