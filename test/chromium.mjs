// Serves the built site to a Chromium of its own, for the scripts beside this file.
import { spawn } from "node:child_process";
import { once } from "node:events";
import { mkdtempSync, readFile, rmSync } from "node:fs";
import { createServer } from "node:http";
import { tmpdir } from "node:os";
import { extname, join } from "node:path";
import { setTimeout as sleep } from "node:timers/promises";

const types = { ".html": "text/html", ".js": "text/javascript", ".css": "text/css" };

// Calls `steps` with a blank tab, and then closes everything.
export async function withTab(steps) {
  const server = createServer((request, response) => {
    const path = join(process.env.SITE, request.url === "/" ? "index.html" : request.url);
    readFile(path, (error, bytes) => {
      const type = types[extname(path)] ?? "text/plain";
      response.writeHead(error ? 404 : 200, { "content-type": type });
      response.end(bytes);
    });
  }).listen(0, "127.0.0.1");
  await once(server, "listening");

  // Chromium's own sandbox won't start as root.
  const profile = mkdtempSync(join(tmpdir(), "griffin-"));
  const flags = ["--headless", "--remote-debugging-pipe", `--user-data-dir=${profile}`];
  if (process.getuid() === 0) flags.push("--no-sandbox");
  const chromium = spawn(process.env.CHROME_PATH ?? "chromium", flags, {
    stdio: ["ignore", "ignore", "ignore", "pipe", "pipe"],
    timeout: 300_000,
  });
  const closed = once(chromium, "close");

  // Messages go each way as JSON that ends with a zero byte.
  const replies = [];
  let unread = "";
  chromium.stdio[4].on("data", (chunk) => {
    const messages = (unread + chunk).split("\0");
    unread = messages.pop();
    for (const reply of messages.map((text) => JSON.parse(text))) replies[reply.id]?.(reply);
  });

  async function send(method, params, sessionId) {
    const id = replies.length;
    chromium.stdio[3].write(JSON.stringify({ id, method, params, sessionId }) + "\0");
    const died = closed.then(() => ({ error: { message: "Chromium has closed" } }));
    const { result, error } = await Promise.race([new Promise((done) => replies.push(done)), died]);
    if (error) throw new Error(`${method}: ${error.message}`);
    return result;
  }

  try {
    const { targetId } = await send("Target.createTarget", { url: "about:blank" });
    const { sessionId } = await send("Target.attachToTarget", { targetId, flatten: true });
    const url = `http://127.0.0.1:${server.address().port}/`;
    const tab = new Tab(url, (method, params) => send(method, params, sessionId));
    await tab.runFirst(defineSendKey);
    await steps(tab);
  } finally {
    // Asking it to close, unlike killing it, stops its helpers from writing to the profile too.
    await Promise.allSettled([send("Browser.close"), closed]);
    server.close();
    rmSync(profile, { recursive: true, force: true, maxRetries: 10 });
  }
}

// Runs in every page. Code there can then press a key between two frames, and wait for its effect.
function defineSendKey() {
  window.sendKey = (type, code, key) => {
    document.body.dispatchEvent(new KeyboardEvent(type, { code, key, bubbles: true }));
    return scheduler.postTask(() => {});
  };
}

class Tab {
  constructor(url, send) {
    Object.assign(this, { url, send });
  }

  // Calls a function in the page, where it sees its arguments and nothing else of the script's.
  async run(code, ...args) {
    const expression = `(${code})(...${JSON.stringify(args)})`;
    const options = { expression, awaitPromise: true, returnByValue: true };
    const { result, exceptionDetails } = await this.send("Runtime.evaluate", options);
    if (exceptionDetails) throw new Error(result.description);
    return result.value;
  }

  async until(condition, ...args) {
    while (!(await this.run(condition, ...args))) await sleep(20);
  }

  // The game is running once it has fitted the canvas to the window.
  async open() {
    await this.send("Page.navigate", { url: this.url });
    await this.until(async () => {
      await window.passTicks?.(0);
      return document.querySelector("canvas")?.width === innerWidth;
    });
  }

  // Opens the page on a journey of evenly split nights, with this many stretches finished.
  async openAfter(stretches, sunsets = 0) {
    const day = { ticks: 3660, feathers: 10, dunkings: 0, work: { eagle: 1, lion: 1 } };
    const days = (count, has_arrived) => Array(count).fill({ ...day, has_arrived });
    await this.open();
    await this.run((journey) => {
      localStorage.clear();
      localStorage.muted = true;
      localStorage.journey = JSON.stringify(journey);
    }, { days: [...days(sunsets, false), ...days(stretches, true)] });
    await this.open();
  }

  // Gives it a touch screen of this size. Unless it's `mobile`, it ignores the page's viewport tag.
  async resize(width, height, mobile = true) {
    const metrics = { width, height, deviceScaleFactor: 1, mobile };
    await this.send("Emulation.setDeviceMetricsOverride", metrics);
    await this.send("Emulation.setTouchEmulationEnabled", { enabled: true, maxTouchPoints: 5 });
  }

  // From the next page on, frames come only from `passTicks`, so a flight is the same every time.
  async stopTheClock() {
    await this.runFirst(() => {
      // Half a tick in hand keeps rounding from moving a press to another tick.
      let [waiting, ticks, spare] = [[], 0, 0.5];
      window.requestAnimationFrame = (callback) => waiting.push(callback);
      window.passTicks = async (count) => {
        ticks += count;
        if (count > 0 && document.querySelector(".advice")) [ticks, spare] = [ticks + spare, 0];
        for (const callback of waiting.splice(0)) callback((ticks * 1000) / 120);
        await scheduler.postTask(() => {});
      };
    });
  }

  // From the next page on, the canvas paints nothing, so that a whole day's frames take a moment.
  async stopThePainting() {
    await this.runFirst(() => {
      const pen = CanvasRenderingContext2D.prototype;
      const painting = "fill stroke fillRect fillText moveTo lineTo bezierCurveTo ellipse arc";
      for (const name of painting.split(" ")) pen[name] = () => {};
    });
  }

  // Brings up the notice that nothing can be saved, by muting.
  async failToSave() {
    await this.run(() => {
      Storage.prototype.setItem = () => {
        throw new DOMException("", "QuotaExceededError");
      };
      return sendKey("keydown", "KeyM", "m");
    });
    await this.until(() => document.querySelector("[role=alert]") !== null);
  }

  // Puts a finger at each of `from`, slides them to `to`, and lifts them. A place is an [x, y].
  async slide(from, to) {
    const touch = (type, places) => {
      const touchPoints = places.map(([x, y], id) => ({ x, y, id }));
      return this.send("Input.dispatchTouchEvent", { type, touchPoints });
    };
    await touch("touchStart", from);
    for (let step = 1; step <= 6 && to !== from; step++) {
      const along = (place, i) => place.map((start, j) => start + ((to[i][j] - start) * step) / 6);
      await touch("touchMove", from.map(along));
    }

    await touch("touchEnd", []);
  }

  async tap(place) {
    const finger = [place];
    await this.slide(finger, finger);
  }

  // Puts whatever is sliding or fading in where it will end up.
  finishAnimations() {
    return this.run(() => {
      for (const animation of document.getAnimations()) animation.finish();
    });
  }

  // The box, once it's at rest, of the element that matches and has this text or label, if any.
  async box(selector, label) {
    await this.finishAnimations();
    return this.run((selector, label) => {
      const matches = (it) => !label || label === (it.ariaLabel ?? it.textContent);
      const element = [...document.querySelectorAll(selector)].find(matches);
      return element?.getBoundingClientRect().toJSON();
    }, selector, label);
  }

  // Calls a function at the start of each later page.
  async runFirst(code) {
    await this.send("Page.enable");
    await this.send("Page.addScriptToEvaluateOnNewDocument", { source: `(${code})()` });
  }

  // The readout's counts, such as "2 flaps, 1 kick".
  strokes() {
    return this.run(() => {
      const counts = [...document.querySelectorAll(".effort small")];
      return counts.map((count) => count.textContent).join(", ");
    });
  }
}
