#!/bin/sh
# However the song reaches the built program, $PROGRAM, and whichever of its names -o is given, the
# song survives. Any other file can still be replaced.
set -eu

printf 'tempo: 60\nla\n' > song
cp song typed
ln -s song soft
ln song hard

named() { "$PROGRAM" "$1" -o "$2"; }
redirected() { "$PROGRAM" -o "$2" < "$1"; }
by_device() { "$PROGRAM" /dev/stdin -o "$2" < "$1"; }

for way in named redirected by_device; do
  for source in song soft hard; do
    for out in song "$PWD/song" soft hard; do
      code=0
      $way $source "$out" 2> err || code=$?
      [ $code = 2 ] && grep -q 'would overwrite the song' err && cmp -s "$out" typed \
        || { echo "$way $source, with -o $out: the song wasn't spared"; exit 1; }
    done

    cp typed copy
    $way $source copy
    grep -q '^<svg ' copy
  done
done
