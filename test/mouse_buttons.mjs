#!/usr/bin/env node
// The left mouse button flaps and kicks even while the right one is down. A page test can't hold
// two mouse buttons, so this drives the built site in Chromium.
import { strictEqual } from "node:assert";
import { withTab } from "./chromium.mjs";

// Each row has a button, what it does, and the counts that should then be showing.
const steps = [
  ["left", "mousePressed", "1 flap, 0 kicks"],
  ["right", "mousePressed", "1 flap, 0 kicks"],
  ["left", "mouseReleased", "1 flap, 1 kick"],
  ["left", "mousePressed", "2 flaps, 1 kick"],
  ["right", "mouseReleased", "2 flaps, 1 kick"],
  ["left", "mouseReleased", "2 flaps, 2 kicks"],
  ["right", "mousePressed", "2 flaps, 2 kicks"],
  ["left", "mousePressed", "3 flaps, 2 kicks"],
  ["left", "mouseReleased", "3 flaps, 3 kicks"],
  ["right", "mouseReleased", "3 flaps, 3 kicks"],
];

await withTab(async (tab) => {
  const mouse = (event) => tab.send("Input.dispatchMouseEvent", { y: 250, ...event });
  await tab.open();
  let buttons = 0;
  for (const [button, type, expected] of steps) {
    buttons ^= button === "left" ? 1 : 2;
    await mouse({ type, x: 100, button, buttons, clickCount: 1 });

    // An ordinary move in between is neither a press nor a release.
    const dragging = buttons & 1 ? "left" : buttons & 2 ? "right" : "none";
    await mouse({ type: "mouseMoved", x: 110, button: dragging, buttons });
    await tab.run(async () => {
      for (let i = 0; i < 2; i++) await new Promise(requestAnimationFrame);
    });
    strictEqual(await tab.strokes(), expected);
  }
});
