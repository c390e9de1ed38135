#!/usr/bin/env node
// The mother's tag keeps to its margins, and the daylight changes color at the very tick. A page
// test can't tell where words are drawn or read a style, so this drives the built site in Chromium.
import { deepStrictEqual } from "node:assert";
import { withTab } from "./chromium.mjs";

// Runs in the page, and lists the middle of her tag in each frame.
function watchTag() {
  window.tagPlaces = [];
  CanvasRenderingContext2D.prototype.fillText = (text, x, y) => {
    // A name is written half a pixel below its tag's middle.
    if (text === "Mother") tagPlaces.push({ x, y: y - 0.5 });
  };
}

await withTab(async (tab) => {
  await tab.stopTheClock();
  await tab.stopThePainting();
  await tab.runFirst(watchTag);
  const pass = (ticks) => tab.run(async (ticks) => {
    for (; ticks > 0; ticks -= 10) await passTicks(Math.min(ticks, 10));
  }, ticks);
  const daylight = () => tab.run(() => {
    const figure = document.querySelector("#daylight");
    const { color, fontWeight } = getComputedStyle(figure);
    return [figure.textContent, color, fontWeight];
  });

  // Veil Falls has no hints, and she flies it in 29 seconds. The chick stays in its nest.
  await tab.resize(568, 260);
  await tab.openAfter(5);
  await tab.tap([100, 100]);
  await pass(29 * 120);
  const places = await tab.run(() => tagPlaces);
  const heights = places.map(({ y }) => y);
  deepStrictEqual([Math.min(...heights), Math.max(...heights), places.at(-1).x], [78, 188, 520]);

  await pass(31 * 120 - 1);
  deepStrictEqual(await daylight(), ["16 s of daylight", "rgb(255, 246, 230)", "400"]);
  await pass(1);
  deepStrictEqual(await daylight(), ["15 s of daylight", "rgb(255, 157, 143)", "700"]);
});
