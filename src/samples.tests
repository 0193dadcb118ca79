// Songs for other modules' tests.
import ./notation
import ./timeline { Syllable }
import ./unfold

// At this tempo a beat is one second. The first note comes after five.
pub fn timed(words: Str) -> List<Syllable> {
  timeline.time_notes(unfold.unfold(notation.read_song("tempo: 60\n{words}")), 5000)
}
