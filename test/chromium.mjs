// Opens a file in a headless Chromium, and drives it over its debugging pipe. Clicks and keys that
// are sent this way count as a person's, as they have to for a page to start a sound.
import { spawn } from "node:child_process";
import { once } from "node:events";
import { resolve } from "node:path";
import { pathToFileURL } from "node:url";

export async function withPage(file, use) {
  const flags = ["--headless", "--no-sandbox", "--mute-audio", "--remote-debugging-pipe",
    "--window-size=1280,900", `--user-data-dir=${resolve("profile")}`];
  const browser = spawn("chromium", flags, { stdio: ["ignore", "ignore", "ignore", "pipe", "pipe"] });
  const exited = once(browser, "exit");
  const waiting = new Map();
  let unread = "", lastId = 0, sessionId;

  browser.stdio[4].setEncoding("utf8").on("data", chunk => {
    const messages = (unread + chunk).split("\0");
    unread = messages.pop();
    for (const message of messages.map(text => JSON.parse(text))) {
      waiting.get(message.id ?? message.method)?.(message);
    }
  });

  const next = idOrEvent => new Promise(done => waiting.set(idOrEvent, done));
  const send = async (method, params = {}) => {
    browser.stdio[3].write(JSON.stringify({ id: ++lastId, method, params, sessionId }) + "\0");
    const { result, error } = await next(lastId);
    const failure = error ?? result.exceptionDetails;
    if (failure) throw new Error(`${method}: ${JSON.stringify(failure)}`);
    return result;
  };

  const page = {
    send,
    // Calls the function inside the page.
    async run(code) {
      const call = { expression: `(${code})()`, awaitPromise: true, returnByValue: true };
      return (await send("Runtime.evaluate", call)).result.value;
    },
    async click(x, y) {
      for (const type of ["mousePressed", "mouseReleased"]) {
        await send("Input.dispatchMouseEvent", { type, x, y, button: "left", clickCount: 1 });
      }
    },
    async press(key, { autoRepeat = false } = {}) {
      await send("Input.dispatchKeyEvent", { type: "keyDown", key, text: key, autoRepeat });
      await send("Input.dispatchKeyEvent", { type: "keyUp", key });
    },
  };

  try {
    const { targetId } = await send("Target.createTarget", { url: "about:blank" });
    ({ sessionId } = await send("Target.attachToTarget", { targetId, flatten: true }));
    await send("Page.enable");
    const loaded = next("Page.loadEventFired");
    await send("Page.navigate", { url: pathToFileURL(file).href });
    await loaded;
    await use(page);
  } finally {
    browser.stdio[3].end();  // Chromium quits when its pipe closes.
    await exited;
  }
}
