#!/bin/sh
# Plays an animation from the built program, $PROGRAM, in Chromium, and looks at it on each beat.
set -eu

command -v chromium > /dev/null || { echo "Chromium isn't installed" > "$SKIP_FILE"; exit 0; }

cat > song <<'SONG'
tempo: 120
[one]
Hush(2) now(2), ba(3)-by(3).
[two]
|: Sleep(2) tight(4)! :| _(10)
tempo: 60
Good(.5)-night(2).
SONG

cat > check.js <<'SCRIPT'
const beats = [5, 6, 7, 8.5, 10, 11, 13, 14, 21, 21.5];
const counts = [3.5, 4, 4.5, 18, 19, 20];
const svg = document.querySelector("svg");
const all = selector => [...svg.querySelectorAll(selector)];
const opacity = element => Number(getComputedStyle(element).opacity);
const ball = () => svg.querySelector("#ball").getBoundingClientRect();
const dot = svg.querySelector("#dot");
const faults = [];
const check = (holds, fault) => holds || faults.push(`${fault} at ${svg.getCurrentTime()}`);

// The SVG's clock can't be set until just after the page has loaded.
onload = () => setTimeout(() => {
  svg.pauseAnimations();
  check(all(".syllable").length == beats.length, "wrong number of syllables");
  all(".syllable").forEach((syllable, at) => {
    svg.setCurrentTime(beats[at]);
    const landed = ball(), letters = syllable.getBoundingClientRect();
    const offCenter = landed.x + landed.width / 2 - (letters.x + letters.width / 2);
    const gap = letters.top - landed.bottom;
    check(Math.abs(offCenter) < 4 && gap > 0 && gap < landed.height, "the dot misses");
    check(opacity(dot) == 1 && opacity(syllable.parentNode) == 1, "something is hidden");

    svg.setCurrentTime(beats[at] - 0.2);
    check(Math.abs(ball().bottom - landed.bottom) > 1 || ball().x > letters.right, "no hop");
    svg.setCurrentTime(beats[at] - 0.05);
    check(ball().bottom < landed.bottom - 3, "the dot isn't coming down");
  });

  all(".count").forEach((count, at) => {
    svg.setCurrentTime(counts[at] + 0.25);
    check(opacity(count) == 1, "a count is hidden");
  });

  // With one row, the last line takes the place of the one where the dot stopped at 16 s.
  const [stopped, coming] = all(".line").slice(-2);
  const sharesRow = stopped.getCTM().f == coming.getCTM().f;
  for (let time = 16.01; time < 17; time += 0.05) {
    svg.setCurrentTime(time);
    check(!sharesRow || opacity(coming) == 0 || opacity(dot) == 0, "the dot is on another line");
  }

  svg.setCurrentTime(17);
  check([dot, ...all(".count")].every(shown => opacity(shown) == 0), "the pause isn't quiet");
  document.body.textContent = `faults: [${faults}]`;
});
SCRIPT

for layout in 1,0s 1,5s 2,0s 4,0s; do
  rows=${layout%,*} lead=${layout#*,}
  "$PROGRAM" song --rows $rows --lead $lead > page.html
  echo '<script src="check.js"></script>' >> page.html
  timeout 50 chromium --headless --no-sandbox --user-data-dir="$PWD/profile" \
    --window-size=1280,900 --virtual-time-budget=1000 --dump-dom page.html > seen 2> log
  grep -qF 'faults: []' seen || { echo "with $rows rows, $lead ahead:"; head -c 2000 seen; exit 1; }
done
