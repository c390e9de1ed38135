#!/usr/bin/env node
// A title that's too tall can be scrolled to its prompt with a mouse, and the canyon still starts
// the flight. A page test can't set the browser's font, so this drives the built site in Chromium.
import { ok, strictEqual } from "node:assert";
import { setTimeout as sleep } from "node:timers/promises";
import { withTab } from "./chromium.mjs";

await withTab(async (tab) => {
  const mouse = (type, event) => tab.send("Input.dispatchMouseEvent", { type, ...event });
  await tab.stopTheClock();
  await tab.stopThePainting();
  for (const [width, height, font] of [[640, 625, 16], [1366, 657, 24], [960, 950, 24]]) {
    const metrics = { width, height, deviceScaleFactor: 1, mobile: false };
    await tab.send("Emulation.setDeviceMetricsOverride", metrics);
    await tab.send("Page.setFontSizes", { fontSizes: { standard: font } });
    await tab.openAfter(0);
    const card = await tab.box(".sheet");
    const showsWhole = async () => (await tab.box(".prompt")).bottom <= card.bottom;
    for (let turn = 0; turn < 30 && !(await showsWhole()); turn++) {
      await mouse("mouseWheel", { x: card.x + 100, y: card.y + 100, deltaX: 0, deltaY: 100 });
      await sleep(100);
    }

    ok(await showsWhole(), `the prompt is cut off at ${width} by ${height}`);
    const click = { x: 50, y: 300, button: "left", clickCount: 1 };
    await mouse("mousePressed", click);
    strictEqual(await tab.strokes(), "1 flap, 0 kicks");
    await mouse("mouseReleased", click);
  }
});
