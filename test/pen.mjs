#!/usr/bin/env node
// A pen works Go back and Pause as the mouse does in tools.tests. A page test has no pen, so this
// drives the built site in Chromium.
import { deepStrictEqual, strictEqual } from "node:assert";
import { withTab } from "./chromium.mjs";
import { mothersBeats } from "./mothers_beats.mjs";

await withTab(async (tab) => {
  await tab.stopTheClock();
  await tab.stopThePainting();
  await tab.resize(640, 400, false);
  await tab.openAfter(0);

  // The chick flies as its mother did until it's past the last ledge, and lets go.
  await tab.run(async (beats) => {
    for (let tick = 0, next = 0; document.querySelector("progress")?.value !== 87; tick++) {
      if (beats[next] === tick) await sendKey(next++ % 2 ? "keyup" : "keydown", "Space", " ");
      await passTicks(1);
    }

    await sendKey("keyup", "Space", " ");
  }, mothersBeats[0]);
  const strokes = await tab.strokes();

  // With no label, the pen is over the canyon.
  async function pen(type, label, button = "left") {
    const { x, y } = label ? await tab.box("button", label) : { x: 100, y: 200 };
    const event = { type, x: x + 19, y: y + 19, button, clickCount: 1, pointerType: "pen" };
    await tab.send("Input.dispatchMouseEvent", event);
  }

  const seen = () => tab.run(() => ({
    percent: document.querySelector("progress").value,
    card: document.querySelector("h1")?.textContent ?? "",
    sound: document.querySelector("[aria-label=Sound]").ariaPressed,
  }));

  for (const label of ["Go back", "Pause", "Sound"]) {
    for (const type of ["mousePressed", "mouseReleased"]) await pen(type, label, "right");
  }

  deepStrictEqual(await seen(), { percent: 87, card: "", sound: "false" });
  for (const [type, label, card] of [
    ["mousePressed", "Go back", ""],
    ["mouseReleased", undefined, ""],
    ["mousePressed", "Pause", ""],
    ["mouseReleased", "Pause", "Paused"],
  ]) {
    await pen(type, label);
    deepStrictEqual(await seen(), { percent: 84, card, sound: "false" });
    strictEqual(await tab.strokes(), strokes);
  }
});
