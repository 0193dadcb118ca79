# Notes

## Open questions
- **How early is early enough?** The spec doesn't say. A line is due 2 seconds before its first
  syllable, unless `--lead` says otherwise.
- **Is a late line a failure?** It's taken as a warning: the line is reported, the animation is
  still written, and the exit code is 0.
- **What is a long pause?** Four seconds or more with nothing sung.
- **Which tempo holds when the song goes back?** The one written above the note, as on sheet music.
  So a chorus that slows at its end starts at full speed each time.
- **Should a song's size be limited?** The spec gives no limit, but a mistyped repeat count could
  use all of the machine's memory. So a run stops at 100,000 notes, and `--max-notes` lifts that.
  That doesn't bound a file made to be costly: 2,000 verses that borrow a rhythm of 10,000 rests
  (57 KB) take 2 GB before they're refused. If songs may come from strangers, reading needs a limit.
- **May a phrase be split to keep a line from being late?** Not now: whole lines are joined where
  they fit, and any line that's still late is reported. Moving breaks could cure a few more.
- **Can a number or a sign stand alone?** "1, 2, buck-le", "you & me" and the French "vous ?" are
  refused, since a stray length or comma would look the same. They could be sung, or attached to
  the word before.
- **Should a likely slip get a warning?** A part that `order:` leaves out isn't sung, and a
  misspelled setting such as `rythm: chorus` is sung as words. Both are quiet, as either may
  be meant.

## Rules that must always hold
1. The dot lands on every sung syllable exactly once, in order.
2. It lands on the syllable's beat, however long the song is and however its tempo changes.
3. A line never breaks inside a word.
4. A line never disappears while we're singing it, and no other line is drawn over it.
5. We get time to read each line before we sing it, or else the librarian is told which line is late.
6. After a long pause we're counted in, and a countdown never runs while we're singing.

## Other rules
- The first note comes 5 seconds in, or after the lead if that's longer, and gets a countdown too.
- A countdown is three beats of the coming tempo. Beats shorter than 0.4 s are counted in groups,
  and those longer than 1.33 s in equal shares.
- A new part or a long pause starts a new line, unless the pause is inside a word. The end of a
  typed line is only a strong hint, like a rest, punctuation, a repeat sign or a held note.
- Where a line would be late, short lines on its screen share rows, the narrowest first.
- A new part or a long pause also starts a new page, unless that would hurry one of its lines.
- Pages turn a row at a time, from the top, up to 5 seconds ahead (or the lead, if that's longer).
- A word that's too wide for the screen gets a line of its own, in smaller letters.
- A borrowed rhythm doesn't bring its tempo. The syllables have to match its notes in number, and
  one with its own length keeps that. A borrowed rest has the tempo of the syllable before it, or
  else of the verse's first.
- A word can't run over a repeat sign, even a borrowed one, or past the end of its part.
- Names and settings ignore case. A second `order:` adds to the first, and a second `title:`
  replaces it.
- A heading has a line to itself. Any of Unicode's line breaks ends a typed line.
- Only `title`, `tempo`, `order` and `rhythm` are settings. Any other line with a colon is sung.
- These are refused: a syllable with no letter, a character with no stroke letter, and a note
  shorter than a millisecond.
- Digits can only start a syllable, as in "4th". Between its letters a syllable can have an
  apostrophe or an ampersand, but no other punctuation, so "hush—now" needs a space or a hyphen.
- `-o` never overwrites the song, whether it's named or comes by `<`. It can't tell what feeds a
  pipe. A run that fails leaves the old output alone.
