// Shares a syllable's length among its pitches.
//
// The weights of a long slur may have no common denominator that fits in a number, so each is
// counted in steps of 2^-64. Rounding to the nearest nanosecond then hides that, and thirds of a
// syllable come out even.
import ./song { Share }

spec fn steps_of(share: Share) -> Int { share.weight.minutes }

// How much of `length` the first `count` pitches take.
pub spec fn taken_by(pitches: [Share], count: Int, length: Int) -> Int {
  whole = pitches.sum(share => steps_of(share))
  if not 0 < count <= pitches.size or whole <= 0 { return 0 }
  (2 * length * pitches[..count].sum(share => steps_of(share)) + whole) / (2 * whole)
}

// How far into the syllable each pitch ends. This goes by minutes and not beats, since a pitch
// that's held at a slower tempo takes more of the time.
pub fn ends(pitches: [Share], length: Int) -> List<Int> {
  require length >= 0
  claim result.size == pitches.size
  claim every at, end in result {
    end == taken_by(pitches, at + 1, length) and 0 <= end <= length
  }

  claim pitches.is_empty() or result.last() == length

  var whole: i128 = 0
  for at, share in pitches {
    invariant whole == pitches[..at].sum(earlier => steps_of(earlier))

    whole += share.weight.minutes
  }

  var found = List<Int>(), so_far: i128 = 0
  for at, share in pitches {
    invariant so_far == pitches[..at].sum(earlier => steps_of(earlier)) and found.size == at

    so_far += share.weight.minutes
    found.push(proportion(length, so_far, whole))
  }

  found
}

fn proportion(length: Int, part: i128, whole: i128) -> Int {
  require length >= 0, 0 < part <= whole
  claim result == (2 * length * part + whole) / (2 * whole)
  claim 0 <= result <= length and (part < whole or result == length)

  Int(i128(length).mul_div(part, whole, :half_up) else never)
}
