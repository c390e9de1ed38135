#!/usr/bin/env node
// The left mouse button flaps and kicks even while the right one is down. A page test can't hold
// two mouse buttons, so this drives the built site in Chromium.
import { strictEqual } from "node:assert";
import { spawn } from "node:child_process";
import { once } from "node:events";
import { mkdtempSync, readFile, rmSync } from "node:fs";
import { createServer } from "node:http";
import { tmpdir } from "node:os";
import { extname, join } from "node:path";
import { setTimeout as sleep } from "node:timers/promises";

// Each row has a button, what it does, and the counts that should then be showing.
const steps = [
  ["left", "mousePressed", "1 flap, 0 kicks"],
  ["right", "mousePressed", "1 flap, 0 kicks"],
  ["left", "mouseReleased", "1 flap, 1 kick"],
  ["left", "mousePressed", "2 flaps, 1 kick"],
  ["right", "mouseReleased", "2 flaps, 1 kick"],
  ["left", "mouseReleased", "2 flaps, 2 kicks"],
  ["right", "mousePressed", "2 flaps, 2 kicks"],
  ["left", "mousePressed", "3 flaps, 2 kicks"],
  ["left", "mouseReleased", "3 flaps, 3 kicks"],
  ["right", "mouseReleased", "3 flaps, 3 kicks"],
];

const types = { ".html": "text/html", ".js": "text/javascript", ".css": "text/css" };
const server = createServer((request, response) => {
  const path = join(process.env.SITE, request.url === "/" ? "index.html" : request.url);
  readFile(path, (error, bytes) => {
    response.writeHead(error ? 404 : 200, { "content-type": types[extname(path)] ?? "text/plain" });
    response.end(bytes);
  });
}).listen(0, "127.0.0.1");
await once(server, "listening");

// Chromium's own sandbox won't start as root.
const profile = mkdtempSync(join(tmpdir(), "griffin-"));
const flags = ["--headless", "--remote-debugging-pipe", `--user-data-dir=${profile}`];
if (process.getuid() === 0) flags.push("--no-sandbox");
const chromium = spawn(process.env.CHROME_PATH ?? "chromium", flags, {
  stdio: ["ignore", "ignore", "ignore", "pipe", "pipe"],
  timeout: 120_000,
});
const closed = once(chromium, "close");

// Messages go each way as JSON that ends with a zero byte.
const replies = [];
let unread = "";
chromium.stdio[4].on("data", (chunk) => {
  const messages = (unread + chunk).split("\0");
  unread = messages.pop();
  for (const { id, result } of messages.map((text) => JSON.parse(text))) replies[id]?.(result);
});

function send(method, params, sessionId) {
  chromium.stdio[3].write(JSON.stringify({ id: replies.length, method, params, sessionId }) + "\0");
  const died = closed.then(() => Promise.reject(new Error(`Chromium closed before ${method}`)));
  return Promise.race([new Promise((resolve) => replies.push(resolve)), died]);
}

try {
  const url = `http://127.0.0.1:${server.address().port}/`;
  const { targetId } = await send("Target.createTarget", { url });
  const { sessionId } = await send("Target.attachToTarget", { targetId, flatten: true });
  const mouse = (event) => send("Input.dispatchMouseEvent", { y: 250, ...event }, sessionId);
  const evaluate = async (expression) =>
    (await send("Runtime.evaluate", { expression, awaitPromise: true }, sessionId))?.result.value;

  // The game is running once it has fitted the canvas to the window.
  while (!(await evaluate(`document.querySelector("canvas")?.width === innerWidth`))) await sleep(50);
  let buttons = 0;
  for (const [button, type, expected] of steps) {
    buttons ^= button === "left" ? 1 : 2;
    await mouse({ type, x: 100, button, buttons, clickCount: 1 });

    // An ordinary move in between is neither a press nor a release.
    const dragging = buttons & 1 ? "left" : buttons & 2 ? "right" : "none";
    await mouse({ type: "mouseMoved", x: 110, button: dragging, buttons });
    await evaluate(`new Promise(done => requestAnimationFrame(() => requestAnimationFrame(done)))`);
    const counts = `[...document.querySelectorAll(".effort small")].map(count => count.textContent)`;
    strictEqual(await evaluate(`${counts}.join(", ")`), expected);
  }
} finally {
  // Asking it to close, unlike killing it, stops its helpers from writing to the profile too.
  await Promise.allSettled([send("Browser.close"), closed]);
  server.close();
  rmSync(profile, { recursive: true, force: true, maxRetries: 10 });
}
