#!/usr/bin/env node
// Nothing hides the chick, its gauge or the ledges under it. A page test can't tell where the chick
// is drawn, so this watches the canvas of the built site, at every frame.
import { deepStrictEqual } from "node:assert";
import { withTab } from "./chromium.mjs";

// Runs in the page. Places in the canyon are in its own units, with height running up.
function watch() {
  let chick, toScreen;
  const pen = CanvasRenderingContext2D.prototype;
  const arc = pen.arc;

  // The gauge is an arc round the chick, and is drawn, however faintly, in every frame of a flight.
  pen.arc = function (x, y, radius, ...rest) {
    if (radius === 96) [chick, toScreen] = [{ x, y }, this.getTransform()];
    arc.call(this, x, y, radius, ...rest);
  };

  function onScreen(left, right, bottom, top) {
    const [from, to] = [{ x: left, y: top }, { x: right, y: bottom }];
    const [a, b] = [toScreen.transformPoint(from), toScreen.transformPoint(to)];
    return new DOMRect(a.x, a.y, b.x - a.x, b.y - a.y);
  }

  // Whatever has a background can hide something.
  function whatHides(box, itself) {
    if (box.left < 0 || box.top < 0 || box.right > innerWidth || box.bottom > innerHeight) {
      return "the screen's edge";
    }

    const cover = [...document.body.querySelectorAll(":not(main)")].find((element) => {
      const { left, right, top, bottom } = element.getBoundingClientRect();
      const isOver = left < box.right && box.left < right && top < box.bottom && box.top < bottom;
      const isClear = () => getComputedStyle(element).backgroundColor === "rgba(0, 0, 0, 0)";
      return isOver && !itself?.contains(element) && !isClear();
    });
    return cover && `"${cover.ariaLabel ?? cover.textContent}"`;
  }

  // The lowest ledge is 60 high, so any that the chick could come down to is in this box.
  function wayDown() {
    const { x, y, height } = onScreen(chick.x, chick.x, 50, Math.max(chick.y, 50));
    return new DOMRect(x, y, innerWidth - x - 1, height);
  }

  // A flight opens on a close view of the chick, which takes a moment to pull back.
  function look(isCloseView) {
    const { x, y } = chick;
    const boxes = { "the chick or its gauge": onScreen(x - 102, x + 60, y - 30, y + 80) };
    if (!isCloseView) boxes["the way down"] = wayDown();
    for (const [name, box] of Object.entries(boxes)) {
      if (whatHides(box)) return `${name} is behind ${whatHides(box)}`;
    }

    for (const words of document.querySelectorAll(".advice p, .rhythm, .effort p > *")) {
      if (parseFloat(getComputedStyle(words).fontSize) < 12) return `"${words.textContent}" is tiny`;
    }

    for (const panel of document.querySelectorAll(".advice p, .rhythm, .effort")) {
      const parts = [...panel.querySelectorAll("*")];
      const isCut = [panel, ...parts].some((part) => part.scrollWidth > part.clientWidth + 1);
      const cover = isCut ? "its own edge" : whatHides(panel.getBoundingClientRect(), panel);
      if (cover) return `"${panel.textContent}" is behind ${cover}`;
    }
  }

  // Space goes down and up in turn at the `beats`. It returns the first thing that's hidden, if any.
  window.fly = async (beats, lastTick) => {
    for (let tick = 0, next = 0; tick < lastTick; ) {
      while (beats[next] === tick) await setSpace(next++ % 2 === 0);
      const count = Math.min(6, (beats[next] ?? lastTick) - tick);
      await passTicks(count);
      tick += count;
      if (!document.querySelector(".advice")) return;

      // What's sliding in is looked at where it starts, and where it ends.
      const problem = look(tick < 180);
      for (const animation of document.getAnimations()) animation.finish();
      if (problem ?? look(tick < 180)) return `after ${tick} ticks, ${problem ?? look(tick < 180)}`;
    }
  };
}

const sideways = [[568, 260], [667, 320], [844, 340]];

await withTab(async (tab) => {
  await tab.stopTheClock();
  await tab.runFirst(watch);
  const problems = [];
  async function fly(name, beats, lastTick) {
    const problem = await tab.run((...args) => fly(...args), beats, lastTick);
    if (problem) problems.push(`${name}: ${problem}`);
  }

  for (const [width, height] of sideways) {
    await tab.resize(width, height);
    await tab.openAfter(2);
    await fly(`a glide down The Long Water at ${width} by ${height}`, [0, 84, 84], 1284);
  }

  deepStrictEqual(problems, []);
});
