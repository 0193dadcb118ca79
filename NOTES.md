# Notes

## Open questions
- **How early is early enough?** The spec doesn't say. A line is due 2 seconds before its first
  syllable, unless `--lead` says otherwise.
- **Is a late line a failure?** It's taken as a warning: the line is reported, the animation is
  still written, and the exit code is 0.
- **What is a long pause?** Four seconds or more with nothing sung.
- **Which tempo holds when the song goes back?** The one written above the note, as on sheet music.
  So a chorus that slows at its end starts at full speed each time.

## Rules that must always hold
1. The dot lands on every sung syllable exactly once, in order.
2. It lands on the syllable's beat, however long the song is and however its tempo changes.
3. A line never breaks inside a word.
4. A line never disappears while we're singing it, and no other line is drawn over it.
5. We get time to read each line before we sing it, or else the librarian is told which line is late.
6. After a long pause we're counted in, and a countdown never runs while we're singing.
