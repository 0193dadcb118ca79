// Writes a song out in the order that it's sung.
import ./problem { Problem }
import ./song { Lyric, Mark, Note, Song }

part proofs/unfold

// This is hours of singing. It stops a mistyped repeat count from using up the machine's memory.
pub const default_max_notes = 100_000

// The notes of each part that the order names, as often as it's named.
pub spec fn as_sung(song: Song) -> [Note] {
  song.order.flat_map(position => sung_part(song, position))
}

spec fn sung_part(song: Song, position: Int) -> [Note] {
  part = song.parts.get(position) else return []
  with_end_marked(written_out(part.marks, 0, part.marks.size))
}

spec fn with_end_marked(notes: [Note]) -> [Note] {
  claim note_count(result) == note_count(notes)

  at = notes.find_last_where(note => note.lyric is not none) else return notes
  last = notes[at].lyric else return notes
  notes.with_item_at(at, Note { ..notes[at], lyric: Lyric { ..last, ending: :part } })
}

// What's sung for the marks from `first` up to `end`. A repeat stands for all that's between its
// signs, as many times as it says.
spec fn written_out(marks: [Mark], first: Int, end: Int) -> [Note] {
  decreases end

  if not 0 <= first < end <= marks.size { return [] }
  match (marks[end - 1], open_repeats(marks, end - 1).last()) {
    (:note(note), _) => written_out(marks, first, end - 1) + [note]
    (:repeat_end(times), some(start)) => {
      written_out(marks, first, start) + repeated(written_out(marks, start + 1, end - 1), times)
    }
    else => written_out(marks, first, end - 1)
  }
}

// The position of each |: before `end` that's still waiting for its :|, with the innermost last.
spec fn open_repeats(marks: [Mark], end: Int) -> [Int] {
  claim every start in result { 0 <= start < end }
  decreases end

  if not 0 < end <= marks.size { return [] }
  open = open_repeats(marks, end - 1)
  match marks[end - 1] {
    :note(_) => open
    :repeat_start => open + [end - 1]
    :repeat_end(_) => open[..max(open.size - 1, 0)]
  }
}

spec fn repeated(passage: [Note], times: Int) -> [Note] {
  claim result.size == passage.size * max(times, 0)
  claim note_count(result) == note_count(passage) * max(times, 0)

  if times <= 0 { [] } else { repeated(passage, times - 1) + passage }
}

// A rest or a syllable counts as one note, but a slur as one for each of its pitches.
spec fn note_count(notes: [Note]) -> Int {
  claim result >= notes.size

  notes.sum(note => max(note.lyric?.pitches.size else 0, 1))
}

pub fn unfold(song: Song, max_notes: Size = default_max_notes) -> List<Note> {
  claim if succeeds { result == as_sung(song) }
  claim succeeds
    == (note_count(as_sung(song)) <= max_notes
      and as_sung(song).any(note => note.lyric is not none))

  var notes = List<Note>(), room = max_notes
  for at, position in song.order {
    invariant notes == song.order[..at].flat_map(earlier => sung_part(song, earlier))
    invariant room == max_notes - note_count(notes)

    // The parts that are still to come can only add to the count.
    spec later = song.order[at + 1..].flat_map(next => sung_part(song, next))
    prove as_sung(song) == notes + sung_part(song, position) + later
    prove note_count(as_sung(song)) >= note_count(notes) + note_count(sung_part(song, position))

    var part = unfold_repeats(song.parts[position].marks, room) else {
      message = "the song unfolds to more than {max_notes} notes. If it should, raise --max-notes"
      fail Problem { source_line: none, message }
    }

    mark_last_syllable(edit part)
    room -= count_notes(part)
    notes.append(part)
  }

  if notes.all(note => note.lyric is none) {
    fail Problem { source_line: none, message: "the song has nothing to sing" }
  }

  notes
}

fn mark_last_syllable(edit part: List<Note>) {
  claim part == with_end_marked(old part)

  edit last = part.last_where(note => note.lyric is not none) else return
  if edit last.lyric is some(lyric) { lyric.ending = :part }
}

fn count_notes(notes: [Note]) -> Int {
  claim result == note_count(notes)

  notes.sum(note => if note.lyric is some(lyric) { max(lyric.pitches.size, 1) } else { 1 })
}

// Returns none if there would be more notes than there's room for.
fn unfold_repeats(marks: [Mark], room: Int) -> List<Note>? {
  spec whole = written_out(marks, 0, marks.size)
  claim if result is some(unfolded) {
    unfolded == whole and note_count(whole) <= room
  } else {
    note_count(whole) > room
  }

  var notes = List<Note>(), repeat_starts = List<Size>(), count = 0
  for at, mark in marks {
    invariant notes == written_out(marks, 0, at) and count == note_count(notes)
    invariant repeat_starts.size == open_repeats(marks, at).size
    invariant every depth, start in repeat_starts {
      start == written_out(marks, 0, open_repeats(marks, at)[depth]).size
    }

    match mark {
      :note(note) => {
        notes.push(note)
        count += count_notes(notes.last_items(1))
      }
      :repeat_start => repeat_starts.push(notes.size)
      :repeat_end(times) => {
        start = repeat_starts.pop() else panic("the reader refuses a :| with no |:")
        passage = copy notes[start..]
        spec before = notes[..start]
        proof splits_at_open_repeat(marks, at, repeat_starts.size)
        proof only_grows(marks, at + 1, marks.size)

        // The notes since `start` are just what's written between this sign and its |:.
        prove written_out(marks, 0, at + 1) == before + repeated(passage, times)
        added = i128(count_notes(passage)) * (times - 1)
        if count + added > room { return none }
        count += Int(added)
        for time in 1..times {
          invariant notes == before + repeated(passage, time)

          notes.extend(passage)
        }
      }
    }
  }

  if count <= room { notes } else { none }
}
