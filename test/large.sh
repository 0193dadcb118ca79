#!/bin/sh
# Runs songs with the default largest number of notes through the built program, $PROGRAM.
set -eu

expect_count() {
  found=$(grep -c -- "$2" "$1" || true)
  [ "$found" = "$3" ] || { echo "expected $3 of '$2' in $1, but found $found"; exit 1; }
}

printf 'tempo: 90\n|: Hush, lit-tle ba-by, do not say a word. :|x10000\n' > repeats.song
{ echo 'tempo: 90'; yes la- | head -n 99999; echo la; } > one-word.song
{ echo 'tempo: 240'; seq 100000 | awk '{ print "[" $0 "]"; print "la" }'; } > parts.song
printf 'tempo: 240\n|: la! :|x100000\n' > quick.song
{ echo 'tempo: 60'; seq 200000 | awk '
  { print "[" $0 "]"; print "la : »" }
  $0 % 2 { print "order: " $0 }'
} > slips.song

for song in repeats one-word parts quick slips; do
  "$PROGRAM" $song.song -o $song.svg 2> $song.warnings
  expect_count $song.svg 'class="syllable"' 100000
  "$PROGRAM" $song.song --cues -o $song.cues 2> /dev/null
  expect_count $song.cues '^    ' 100000
done

expect_count repeats.warnings warning 0
expect_count quick.warnings warning 0
expect_count one-word.cues ' to ' 1
expect_count parts.warnings warning 99996  # Only the first page is in time.
expect_count slips.warnings "isn't a setting" 100000
expect_count slips.warnings "isn't in the order" 100000

# The last of the repeats is still on its beat, which is 5 s and 99,999 beats of 2/3 s in. The dot
# slides and bounces to it.
expect_count repeats.cues '^    1111:11.000  word.$' 1
expect_count repeats.svg '<animateTransform .* begin="66670333ms" dur="667ms"' 2
