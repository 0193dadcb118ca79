// Clicks through an SVG with eight seconds of sound, as a family would. sound.sh runs this.
import assert from "node:assert/strict";
import { setTimeout as sleep } from "node:timers/promises";
import { withPage } from "./chromium.mjs";

// This runs in the page, and notes how far apart picture and sound are in each frame that's drawn.
function startWatching() {
  const picture = document.documentElement, sound = document.querySelector("audio");
  let worstDrift = 0, latest = 0;

  // Both clocks stand still during the page's own callback, so a busy machine can't skew this.
  const requestFrame = requestAnimationFrame;
  window.requestAnimationFrame = draw => requestFrame(time => {
    draw(time);
    worstDrift = Math.max(worstDrift, Math.abs(picture.getCurrentTime() - sound.currentTime));
    latest = Math.max(latest, picture.getCurrentTime());
  });

  window.look = () => ({
    picture: picture.getCurrentTime(),
    sound: sound.currentTime,
    isMoving: !picture.animationsPaused(),
    isSounding: !sound.paused,
    hasSign: !!document.elementFromPoint(innerWidth / 2, innerHeight / 2).closest("#play-sign"),
    worstDrift,
    latest,
  });
}

await withPage(process.argv[2], async page => {
  const look = () => page.run(() => look());
  const screenshot = async () => (await page.send("Page.captureScreenshot")).data;
  const waitUntil = async holds => {
    for (let tries = 0; !holds(await look()); tries++) {
      assert(tries < 600, `waited in vain for ${holds}, and saw ${JSON.stringify(await look())}`);
      await sleep(50);
    }
  };

  const expectPlayingTo = async seconds => {
    await waitUntil(seen => seen.sound >= seconds);
    const seen = await look();
    assert.deepEqual([seen.isMoving, seen.isSounding, seen.hasSign], [true, true, false]);
  };

  const expectStopped = async () => {
    await sleep(300);
    const seen = await look();
    assert.deepEqual([seen.isMoving, seen.isSounding], [false, false]);
    assert(Math.abs(seen.picture - seen.sound) < 0.1, JSON.stringify(seen));
    await sleep(300);
    assert.equal((await look()).picture, seen.picture);
    return seen;
  };

  const expectWaiting = async () => {
    const seen = await expectStopped();
    assert.deepEqual([seen.picture, seen.sound, seen.hasSign], [0, 0, true]);
  };

  await page.run(startWatching);
  await page.press("a");
  await expectWaiting();
  assert.equal(await page.run(() => document.querySelector("audio").duration), 8);
  const opening = await screenshot();

  await page.click(640, 400);
  await expectPlayingTo(0.5);
  await page.press(" ");
  const paused = await expectStopped();
  assert(paused.sound >= 0.5 && !paused.hasSign);

  // A click anywhere resumes, and a space bar that's held down doesn't count again.
  await page.click(20, 20);
  await page.press(" ", { autoRepeat: true });
  await expectPlayingTo(paused.sound + 0.2);

  // The picture keeps to a sound that lags, or that a media key pauses.
  await page.run(() => { document.querySelector("audio").playbackRate = 0.5; });
  await expectPlayingTo(paused.sound + 0.8);
  await page.run(() => document.querySelector("audio").pause());
  await expectStopped();
  await page.run(() => { document.querySelector("audio").playbackRate = 1; });

  await page.press(" ");
  await waitUntil(seen => seen.hasSign);
  await expectWaiting();
  const ended = await look();
  assert(ended.latest > 7, `the picture stopped at ${ended.latest}`);
  assert(ended.worstDrift < 0.1, `picture and sound were ${ended.worstDrift} s apart`);
  assert(await screenshot() === opening, "the picture didn't go back to how it began");

  await page.press(" ");
  await expectPlayingTo(0.3);
  await page.click(640, 400);
  await expectStopped();
});
