# Notes

## Open questions
There are none.

## Rules that must always hold
1. The dot lands on every sung syllable exactly once, in order, and on nothing else. Neither a `~`
   nor a mark that joins a word adds a landing.
2. It lands on the syllable's beat, however long the song is and however its tempo changes. A mark
   that joins a word moves no beat.
3. The dot is never seen standing on any line but the one where it last landed.
4. A line never breaks inside a word, or between a word and a mark that joins it. Nor does a break
   part an opening word from the next, except as README.md allows.
5. A line never disappears while we're singing it, and no other line is drawn over it.
6. We get time to read each line before we sing it, or else the librarian is told which line is late.
7. After a long pause, which is four seconds or more with nothing sung, we're counted in. A countdown
   never runs while we're singing.
8. No part goes unsung without the librarian being told.
9. Each syllable's pitches start as the dot lands, and end when the syllable does, through every
   repeat, verse and tempo change.
10. A tune never adds or moves a landing, line, page or countdown.

## Other rules

### Settings and headings
- Names and settings ignore case. A second `order:` adds to the first, and a second `title:`
  replaces it.
- A heading has a line to itself. Any of Unicode's line breaks ends a typed line.

### Syllables and marks
- A syllable with no letter is refused, other than a lone `&`, and so is a character with no stroke
  letter. In `&,` and `rock-&-roll` the `&` isn't lone.
- A lone number is refused, since it may be a stray length. The message says to spell it out, unless
  it's in brackets, as a length is.
- Digits can only start a syllable, as in "4th". Between its letters a syllable can have an
  apostrophe or an ampersand, but no other punctuation, so "hush—now" needs a space or a hyphen.
- A lone mark is part of its word's nearest syllable, and ends a phrase as it would unspaced. It's
  refused inside an unfinished word, even one that began on an earlier line.
- A word can't run over a repeat sign, even a borrowed one, or past the end of its part.

### Borrowed rhythms and holds
- A borrowed rhythm doesn't bring its tempo. Each syllable and each `~` has the tempo that's written
  above it. A borrowed rest has the tempo of the syllable or `~` before it, or else of the verse's
  first syllable.
- The syllables and their `~` have to match the rhythm's sung notes in number. A syllable with its
  own length keeps that.
- A hold is lent by its beats. A borrower's own length replaces the whole hold, whose pitches keep
  their proportions.
- A held syllable is one note for `--max-notes` and the millisecond minimum, or with a tune, one for
  each pitch.
- A lone `«` belongs to the word after it, so it's refused just before a `~`.

### Tunes
- A flat is a small `b`, a slur has no spaces in it, and a bar line has spaces around it. A repeat
  sign or a rest in a tune is refused as a bad pitch. `Cb4` sounds as B3, and `B#4` as C5.
- A `tune:` above the first heading belongs to the words above that heading, and not to the whole
  song. With none there, it's refused as "for 0 syllables".
- A tune is checked even if its part isn't sung. An empty `tune:` counts as a tune of no pitches, so
  it doesn't silence a borrowed one.
- A pitch that's shorter than a millisecond is refused at its syllable's line.

### Timing and the dot
- The first note comes 5 seconds in, or after the lead if that's longer, and gets a countdown too.
- When the song goes back, each note keeps the tempo that's written above it, as on sheet music. So
  a chorus that slows at its end starts at full speed each time.
- A countdown is three beats of the coming tempo. Beats shorter than 0.4 s are counted in groups,
  and those longer than 1.33 s in equal shares.
- A hop takes at most 1.2 seconds. The dot never fades while its syllable is sung, so it goes at once
  if its line does.

### Lines and pages
- When a repeat goes back, its first word follows the one that was just sung. So in
  `Now |: sleep tight. :|`, "sleep" is an opening word only the second time. A word that starts a
  typed line is one every time.
- A typed line's first word starts it even after a rest, a sign or a `~`. No word starts a typed
  line that begins inside a word. Any punctuation may follow the mark that ends a sentence.
- Words fit on one row only if there's room for a word's gap after the last. A word that's too wide
  for the screen gets a line of its own, in smaller letters.
- Where a line would be late, short lines on its screen share rows, the narrowest first. A phrase
  isn't split to cure a late line.
- A new part or a long pause between words starts a new page, unless that would hurry one of its
  lines.
- Pages turn a row at a time, from the top, up to 5 seconds ahead (or the lead, if that's longer).

### Sound
- Every pitch fades in and out within its own time, even in a slur. So one that's shorter than
  0.06 seconds is quieter than the rest, since it would click otherwise. Below about 0.02 seconds,
  it's even quieter than a count.
- With `--sound`, the picture follows the sound, so a media key pauses both. Where scripts don't
  run, as in an `<img>`, it plays at once and in silence, with no play sign.
- The play sign doesn't show during a pause, since it would cover words.

### Warnings and saving
- A likely slip is warned of once per typed line, in the file's order, before any late lines. It
  doesn't change the output. A song that's refused gets no warnings.
- A part that `order:` leaves out gets that warning alone, and none for a label or a missing tune.
- The colon of `:|` isn't a line's first colon, so `now :|` brings no warning of a label.
- `-o` never overwrites the song, whether it's named or comes by `<`. It can't tell what feeds a
  pipe. A run that fails leaves the old output alone.
