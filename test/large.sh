#!/bin/sh
# Runs songs with the default largest number of notes through the built program, $PROGRAM.
set -eu

expect_count() {
  found=$(grep -c -- "$2" "$1" || true)
  [ "$found" = "$3" ] || { echo "expected $3 of '$2' in $1, but found $found"; exit 1; }
}

printf 'tempo: 90\n|: Hush, lit-tle ba-by, do not say a word. :|x10000\n' > repeats.song
{ echo 'tempo: 90'; yes la- | head -n 99999; echo la; } > one-word.song
{ echo 'tempo: 240'; seq 100000 | awk '{ print "[" $0 "]"; print "la" }'; } > parts.song
printf 'tempo: 240\n|: la! :|x100000\n' > quick.song
{ echo 'tempo: 60'; seq 200000 | awk '
  { print "[" $0 "]"; print "la : »" }
  $0 % 2 { print "order: " $0 }'
} > slips.song

for song in repeats one-word parts quick slips; do
  "$PROGRAM" $song.song -o $song.svg 2> $song.warnings
  expect_count $song.svg 'class="syllable"' 100000
  "$PROGRAM" $song.song --cues -o $song.cues 2> /dev/null
  expect_count $song.cues '^    ' 100000
done

expect_count repeats.warnings warning 0
expect_count quick.warnings warning 0
expect_count one-word.cues ' to ' 1
expect_count parts.warnings warning 99996  # Only the first page is in time.
expect_count slips.warnings "isn't a setting" 100000
expect_count slips.warnings "isn't in the order" 100000

# The last of the repeats is still on its beat, which is 5 s and 99,999 beats of 2/3 s in. The dot
# slides and bounces to it.
expect_count repeats.cues '^    1111:11.000  word.$' 1
expect_count repeats.svg '<animateTransform .* begin="66670333ms" dur="667ms"' 2

# The longest sound, with the most notes: as many syllables, and as one slur whose numbers have no
# small common denominator.
printf 'tempo: 60\ntune: C B6\n|: la(.01794) la(.01794) :|x50000\n' > tuned.song
{ printf 'tempo: 60\nla(1794)\ntune: C(1/1000000)'; seq -f '~D(1/%.0f)' 1000001 1099999 | tr -d '\n'
} > slur.song

for song in tuned slur; do
  "$PROGRAM" $song.song --cues -o $song.cues 2> /dev/null
  expect_count $song.cues '^    .*[46]$' 100000
  "$PROGRAM" $song.song --wav -o $song.wav 2> /dev/null
  [ "$(wc -c < $song.wav)" -eq $((44 + 2 * 22050 * 1800)) ]
  "$PROGRAM" $song.song --sound 2> /dev/null | grep '^<audio' | cut -d , -f 2 | cut -d '"' -f 1 \
    | base64 -d | cmp - $song.wav
  rm $song.wav
done

# A repeated slur is refused before it's copied.
sed 's/^la(1794)$/|: & :|x100000/' slur.song > runaway.song
"$PROGRAM" runaway.song 2> runaway.err || true
expect_count runaway.err 'more than 100000 notes' 1

# The longest hold, over lengths with no small common denominator, keeps each pitch on time, even
# when it's lent on.
{ printf 'tempo: 6\n[a]\n'; seq -f 'la(1790/%.0f)' 1000001 1100000; } > lender.song
{ printf '[b]\nrhythm: a\nlo\n'; yes '~' | head -n 99999; } > holder.song
{ cat lender.song; yes 'tune: C' | head -n 100000; cat holder.song; printf '[c]\nrhythm: b\nlu\n'
} > hold.song

awk 'BEGIN { for (n = 1000001; n <= 1100000; n++) { print 5000 + int(ms); ms += 17900000 / n } }' \
  > hold.times

for part in b c; do
  { cat hold.song; echo "order: $part"; } | "$PROGRAM" --cues 2> /dev/null \
    | awk -F '[ :.]+' '/^    .*C4$/ { print 60000 * $2 + 1000 * $3 + $4 }' | cmp - hold.times
done

# With no tune it's one note, however often it's repeated.
{ sed '2a|:' lender.song; printf ':|x100000\norder: b\n'; cat holder.song; } \
  | "$PROGRAM" --cues -o held.cues 2> /dev/null
expect_count held.cues '^    ' 100000
