// The sound keeps the time, and the picture follows it. So they stay together even if the sound is
// slow to start, or is paused by a media key.
{
  const sound = document.getElementById("sound");
  const sign = document.getElementById("play-sign");
  const picture = sign.ownerSVGElement;
  const maxDriftSeconds = 0.05;
  let nextFrame;

  const follow = () => {
    sign.setAttribute("display", sound.paused && sound.currentTime === 0 ? "inline" : "none");
    if (sound.paused) picture.pauseAnimations();
    else if (picture.animationsPaused()) picture.unpauseAnimations();

    // Setting the picture's clock is slow in a long song, so it mostly runs by itself.
    const drift = Math.abs(picture.getCurrentTime() - sound.currentTime);
    if (sound.paused || drift > maxDriftSeconds) picture.setCurrentTime(sound.currentTime);

    cancelAnimationFrame(nextFrame);
    if (!sound.paused) nextFrame = requestAnimationFrame(follow);
  };

  const toggle = () => {
    if (sound.paused) sound.play().catch(follow);  // A quick second click cancels it.
    else sound.pause();
    follow();
  };

  // A hidden tab gets no frames, but it still gets these.
  for (const change of ["play", "pause", "timeupdate"]) sound.addEventListener(change, follow);
  sound.addEventListener("ended", () => {
    sound.pause();
    sound.currentTime = 0;
    follow();
  });

  addEventListener("click", toggle);
  addEventListener("keydown", event => {
    if (event.key !== " ") return;
    event.preventDefault();
    if (!event.repeat) toggle();
  });

  addEventListener("load", follow);
  follow();
}
