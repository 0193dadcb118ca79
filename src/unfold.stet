// Writes a song out in the order that it's sung.
import ./problem { Problem }
import ./song { Mark, Note, Song }

// This is hours of singing. It stops a mistyped repeat count from using up the machine's memory.
pub const default_max_notes = 100_000

pub fn unfold(song: Song, max_notes: Size = default_max_notes) -> List<Note> {
  var notes = List<Note>()
  for position in song.order {
    var part = unfold_repeats(song.parts[position].marks, max_notes - notes.size) else {
      message = "the song unfolds to more than {max_notes} notes. If it should, raise --max-notes"
      fail Problem { source_line: none, message }
    }

    mark_last_syllable(edit part)
    notes.append(part)
  }

  if notes.all(note => note.lyric is none) {
    fail Problem { source_line: none, message: "the song has nothing to sing" }
  }

  notes
}

fn mark_last_syllable(edit part: List<Note>) {
  edit last = part.last_where(note => note.lyric is not none) else return
  if edit last.lyric is some(lyric) { lyric.ending = :part }
}

// Returns none if there would be more notes than there's room for.
fn unfold_repeats(marks: [Mark], room: Int) -> List<Note>? {
  var notes = List<Note>(), repeat_starts = List<Size>()
  for mark in marks {
    match mark {
      :note(note) => notes.push(note)
      :repeat_start => repeat_starts.push(notes.size)
      :repeat_end(times) => {
        start = repeat_starts.pop() else panic("the reader refuses a :| with no |:")
        passage = copy notes[start..]
        if notes.size + i128(passage.size) * (times - 1) > room { return none }
        for _ in 1..times { notes.extend(passage) }
      }
    }
  }

  if notes.size <= room { notes } else { none }
}
