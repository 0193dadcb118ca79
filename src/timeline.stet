// Turns beats into times.
import ./font { Lettering }
import ./length
import ./pitch { Pitch }
import ./problem { Problem }
import ./slur
import ./song { Ending, Note, Share }

pub data Tone { pitch: Pitch, start: Int, end: Int }

// Times are milliseconds from the start of the animation. `beat` is the length of one beat.
pub data Syllable {
  lettering: Lettering,
  ending: Ending,
  starts_typed_line: Bool,
  start: Int,
  end: Int,
  beat: Int,
  source_line: Int,
  tones: List<Tone>,
}

pub spec fn in_order(syllables: [Syllable]) -> Bool {
  every syllable in syllables { 0 <= syllable.start < syllable.end }
    and every j in 0..syllables.size {
      every i in 0..j { syllables[i].end <= syllables[j].start }
    }
}

// A syllable's pitches start as it does and end as it does, with no gap or overlap between them.
pub spec fn is_filled(syllable: Syllable) -> Bool {
  fill(syllable.tones, syllable.start, syllable.end)
}

spec fn fill(tones: [Tone], start: Int, end: Int) -> Bool {
  every at, tone in tones {
    tone.start < tone.end
      and tone.start == (tones.get(at - 1)?.end else start)
      and (at + 1 < tones.size or tone.end == end)
  }
}

const nanos_per_ms = 1_000_000

spec fn nanos_of(note: Note) -> Int { length.nanos_in(note.length) }

spec fn sung_count(notes: [Note]) -> Int { notes.count(note => note.lyric is not none) }

// Each sung note becomes one syllable, which starts when the notes before it have had their time,
// and lasts for its own.
pub spec fn keeps_time(syllables: [Syllable], notes: [Note], intro: Int) -> Bool {
  syllables.size == sung_count(notes)
    and every at in 0..notes.size { is_timed(notes, at, intro, syllables) }
}

// Every note and pitch lasts a millisecond or more, and all of them together less than 292 years.
pub spec fn can_be_timed(notes: [Note]) -> Bool {
  notes.all(note => nanos_of(note) >= 1_000_000)
    and notes.all(note => note.lyric is not some(lyric) or has_room(lyric.pitches, nanos_of(note)))
    and notes.sum(note => nanos_of(note)) < 1 << 63
}

spec fn has_room(pitches: [Share], nanos: Int) -> Bool {
  every at in 0..pitches.size {
    slur.taken_by(pitches, at + 1, nanos) - slur.taken_by(pitches, at, nanos) >= 1_000_000
  }
}

// Lengths are added up in nanoseconds, so that rounding each time to a millisecond causes no drift.
pub fn time_notes(notes: [Note], intro: Size) -> List<Syllable> {
  claim succeeds == can_be_timed(notes)
  claim if succeeds { in_order(result) }
  claim if succeeds { result.all(syllable => syllable.start >= intro) }
  claim if succeeds { keeps_time(result, notes, intro) }
  claim if succeeds {
    every syllable in result { is_filled(syllable) }
  }

  var syllables = List<Syllable>(), elapsed = 0
  for at, note in notes {
    invariant elapsed >= 0 and elapsed == notes[..at].sum(earlier => nanos_of(earlier))
    invariant syllables.size == sung_count(notes[..at])

    // This is what keeps each syllable on its beat.
    invariant every earlier in 0..at { is_timed(notes, earlier, intro, syllables) }

    // This is what keeps the syllables in order.
    invariant every syllable in syllables { syllable.end <= intro + elapsed / nanos_per_ms }

    // Stating this makes the proof quicker.
    invariant every syllable in syllables { is_filled(syllable) }

    // The notes that are still to come can only add to the time.
    prove elapsed + nanos_of(note) <= notes.sum(other => nanos_of(other))

    began = elapsed
    elapsed = elapsed.checked_add(length_in_nanos(note)) else fail too_long(note)
    if note.lyric is some(lyric) {
      syllables.push(Syllable {
        lettering: lyric.lettering,
        ending: lyric.ending,
        starts_typed_line: lyric.starts_typed_line,
        start: intro + began / nanos_per_ms,
        end: intro + elapsed / nanos_per_ms,
        beat: (60_000 * note.length.tempo.bottom).ceil_div(note.length.tempo.top),
        source_line: note.source_line,
        tones: time_pitches(lyric.pitches, intro, began, elapsed) else fail too_short(note),
      })
    }

    prove is_timed(notes, at, intro, syllables)
  }

  syllables
}

spec fn is_timed(notes: [Note], at: Int, intro: Int, syllables: [Syllable]) -> Bool {
  written = notes.get(at) else return true
  lyric = written.lyric else return true
  syllable = syllables.get(sung_count(notes[..at])) else return false
  syllable.lettering == lyric.lettering
    and syllable.ending == lyric.ending
    and syllable.starts_typed_line == lyric.starts_typed_line
    and syllable.start == intro + notes[..at].sum(note => nanos_of(note)) / 1_000_000
    and syllable.end == intro + notes[..at + 1].sum(note => nanos_of(note)) / 1_000_000
    and syllable.beat == (60_000 * written.length.tempo.bottom).ceil_div(written.length.tempo.top)
    and syllable.source_line == written.source_line
    and keeps_tune(
      syllable.tones,
      lyric.pitches,
      intro,
      notes[..at].sum(note => nanos_of(note)),
      nanos_of(written),
    )
}

// Each pitch becomes one tone, which starts when the pitches before it have had their shares.
spec fn keeps_tune(tones: [Tone], pitches: [Share], intro: Int, began: Int, nanos: Int) -> Bool {
  tones.size == pitches.size and every at, tone in tones {
    tone.pitch == pitches[at].pitch
      and tone.start == intro + (began + slur.taken_by(pitches, at, nanos)) / 1_000_000
      and tone.end == intro + (began + slur.taken_by(pitches, at + 1, nanos)) / 1_000_000
  }
}

// `began` and `ended` are the syllable's nanoseconds since the intro. Returns none if a pitch would
// last less than a millisecond.
fn time_pitches(pitches: [Share], intro: Size, began: Int, ended: Int) -> List<Tone>? {
  require 0 <= began <= ended
  claim (result is not none) == has_room(pitches, ended - began)
  claim if result is some(timed) { keeps_tune(timed, pitches, intro, began, ended - began) }
  claim if result is some(timed) {
    fill(timed, intro + began / 1_000_000, intro + ended / 1_000_000)
  }

  var tones = List<Tone>(), start = 0
  for at, end in slur.ends(pitches, ended - began) {
    if end - start < nanos_per_ms { return none }
    tones.push(Tone {
      pitch: pitches[at].pitch,
      start: intro + (began + start) / nanos_per_ms,
      end: intro + (began + end) / nanos_per_ms,
    })

    start = end
  }

  tones
}

fn length_in_nanos(note: Note) -> Int {
  claim if succeeds { result == nanos_of(note) and result >= nanos_per_ms }
  claim succeeds == (1_000_000 <= nanos_of(note) < 1 << 63)

  nanos = Int.of(note.length.nanos()) else fail too_long(note)
  if nanos < nanos_per_ms { fail too_short(note) }
  nanos
}

fn too_short(note: Note) -> Problem {
  Problem { source_line: note.source_line, message: "a note lasts less than a millisecond" }
}

fn too_long(note: Note) -> Problem { length.too_long().at(note.source_line) }
