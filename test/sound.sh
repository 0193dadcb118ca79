#!/bin/sh
# Plays an SVG with sound from the built program, $PROGRAM, in Chromium and in real time.
set -eu

for tool in chromium node; do
  command -v $tool > /dev/null || { echo "$tool isn't installed" > "$SKIP_FILE"; exit 0; }
done

printf 'tempo: 60\ntune: A E\nHush now\n' | "$PROGRAM" --sound -o hush.svg
timeout 100 node "$(dirname "$0")/sound.mjs" hush.svg
