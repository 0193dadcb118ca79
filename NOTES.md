# Notes

## Open questions
- **When a repeat goes back, which word does its first word follow?** It's taken to follow the one
  that was just sung, as it does on the screen. So in `Now |: sleep tight. :|`, "sleep" is an
  opening word only the second time. A word that starts a typed line is one every time.

## Rules that must always hold
1. The dot lands on every sung syllable exactly once, in order.
2. It lands on the syllable's beat, however long the song is and however its tempo changes.
3. A line never breaks inside a word.
4. A line never disappears while we're singing it, and no other line is drawn over it.
5. We get time to read each line before we sing it, or else the librarian is told which line is late.
6. After a long pause we're counted in, and a countdown never runs while we're singing.
7. No part goes unsung without the librarian being told.
8. A mark that joins a word never adds a landing, moves a beat, or is parted from that word by a
   line break.
9. Each syllable's pitches start as the dot lands, and end when the syllable does, through every
   repeat, verse and tempo change.
10. A tune never adds or moves a landing, line, page or countdown.
11. A song without `tune:` gives the same output as it did before there were tunes, apart from
    fixes that the owner has asked for. None of those moves a beat or changes a pitch.
12. The dot lands once on a held syllable, and never on a `~`.
13. A song with no `~` among its words gives the same output as it did before there were holds,
    apart from those fixes.
14. The dot is never seen standing on any line but the one where it last landed.
15. An opening word is never parted from the next, except as README.md allows.

## Other rules
- A line is due 2 seconds before its first syllable, unless `--lead` says otherwise.
- A late line is a warning: it's reported, the animation is still written, and the exit code is 0.
- A long pause is four seconds or more with nothing sung.
- When the song goes back, each note keeps the tempo that's written above it, as on sheet music. So
  a chorus that slows at its end starts at full speed each time.
- A run stops at 100,000 notes, unless `--max-notes` lifts that. Each pitch of a slur is a note, for
  that limit and for the millisecond minimum. Reading has no size limit.
- The first note comes 5 seconds in, or after the lead if that's longer, and gets a countdown too.
- A countdown is three beats of the coming tempo. Beats shorter than 0.4 s are counted in groups,
  and those longer than 1.33 s in equal shares.
- A new part or a long pause starts a new line, unless the pause is inside a word. The end of a
  typed line is only a strong hint, like a rest, punctuation, a repeat sign or a held note.
- A typed line's first word starts it even after a rest, a sign or a `~`. No word starts a typed
  line that begins inside a word. Any punctuation may follow the mark that ends a sentence.
- Words fit on one row only if there's room for a word's gap after the last.
- Where a line would be late, short lines on its screen share rows, the narrowest first. A phrase
  isn't split to cure a late line.
- A new part or a long pause also starts a new page, unless that would hurry one of its lines.
- Pages turn a row at a time, from the top, up to 5 seconds ahead (or the lead, if that's longer).
- A hop takes at most 1.2 seconds. If another line starts to appear in its row before it takes off,
  the dot has vanished by then, and drops in on the next syllable, as it does after a long pause. It
  never fades while its syllable is sung, so it goes at once if its line does.
- A word that's too wide for the screen gets a line of its own, in smaller letters.
- A borrowed rhythm doesn't bring its tempo. The syllables have to match its notes in number, and
  one with its own length keeps that. A borrowed rest has the tempo of the syllable or `~` before
  it, or else of the verse's first syllable.
- A held syllable is one note for `--max-notes` and the millisecond minimum, or with a tune, one for
  each pitch. A borrower's own length replaces the whole hold, whose pitches keep their proportions.
- Each `~` has the tempo that's written above it, and a part that borrows the hold takes its beats.
- A lone `«` belongs to the word after it, so it's refused just before a `~`.
- A word can't run over a repeat sign, even a borrowed one, or past the end of its part.
- Names and settings ignore case. A second `order:` adds to the first, and a second `title:`
  replaces it.
- A heading has a line to itself. Any of Unicode's line breaks ends a typed line.
- Only `title`, `tempo`, `order`, `rhythm` and `tune` are settings. Any other line with a colon is
  sung.
- The colon of `:|` isn't a line's first colon, so `now :|` brings no warning of a label.
- A part that `order:` leaves out gets that warning alone, and none for a label or a missing tune.
- A likely slip is warned of once per typed line, in the file's order, before any late lines. It
  changes neither the output nor the exit code. A song that's refused gets no warnings.
- These are refused: a syllable with no letter (other than a lone `&`), a character with no stroke
  letter, and a note shorter than a millisecond. In `&,` and `rock-&-roll` the `&` isn't lone.
- A lone mark is part of its word's nearest syllable, and ends a phrase as it would unspaced. It's
  refused inside an unfinished word, even one that began on an earlier line.
- A lone number is refused, since it may be a stray length. The message says to spell it out, unless
  it's in brackets, as a length is.
- Digits can only start a syllable, as in "4th". Between its letters a syllable can have an
  apostrophe or an ampersand, but no other punctuation, so "hush—now" needs a space or a hyphen.
- `-o` never overwrites the song, whether it's named or comes by `<`. It can't tell what feeds a
  pipe. A run that fails leaves the old output alone.
- In a tune, a flat is a small `b`, a slur has no spaces in it, and a bar line has spaces around it.
  A repeat sign or a rest there is refused as a bad pitch. `Cb4` sounds as B3, and `B#4` as C5.
- A `tune:` above the first heading belongs to the words above that heading, and not to the whole
  song. With none there, it's refused as "for 0 syllables".
- A tune is checked even if its part isn't sung. An empty `tune:` counts as a tune of no pitches, so
  it doesn't silence a borrowed one.
- A pitch that's shorter than a millisecond is refused at its syllable's line.
- Every pitch fades in and out within its own time, even in a slur. So one that's shorter than
  0.06 seconds is quieter than the rest, since it would click otherwise. Below about 0.02 seconds,
  it's even quieter than a count.
- The 30 minutes that a sound may last include the wait for the first note and the closing second.
- With `--sound`, the picture follows the sound, so a media key pauses both. Where scripts don't
  run, as in an `<img>`, it plays at once and in silence, with no play sign.
- The play sign doesn't show during a pause, since it would cover words.
