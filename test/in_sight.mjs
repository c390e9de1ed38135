#!/usr/bin/env node
// Nothing hides the chick, its gauge or the ledges under it. A page test can't tell where the chick
// is drawn, so this watches the canvas of the built site, at every frame.
import { deepStrictEqual } from "node:assert";
import { withTab } from "./chromium.mjs";
import { mothersBeats } from "./mothers_beats.mjs";

// Runs in the page. Places in the canyon are in its own units, with height running up.
function watch() {
  let chick, toScreen;

  // The gauge is an arc round the chick, and is drawn, however faintly, in every frame of a flight.
  // It's told from other arcs by its radius, which is `gauge_radius` in art/markers.stet.
  const gaugeRadius = 96;
  CanvasRenderingContext2D.prototype.arc = function (x, y, radius) {
    if (radius === gaugeRadius) [chick, toScreen] = [{ x, y }, this.getTransform()];
  };

  function onScreen(left, right, bottom, top) {
    const [from, to] = [{ x: left, y: top }, { x: right, y: bottom }];
    const [a, b] = [toScreen.transformPoint(from), toScreen.transformPoint(to)];
    return new DOMRect(a.x, a.y, b.x - a.x, b.y - a.y);
  }

  // Whatever has a background can hide something.
  function whatHides(box, itself) {
    if (box.left < 0 || box.top < 0 || box.right > innerWidth || box.bottom > innerHeight) {
      return "the screen's edge";
    }

    const cover = [...document.body.querySelectorAll(":not(main)")].find((element) => {
      const { left, right, top, bottom } = element.getBoundingClientRect();
      const isOver = left < box.right && box.left < right && top < box.bottom && box.top < bottom;
      const isClear = () => getComputedStyle(element).backgroundColor === "rgba(0, 0, 0, 0)";
      return isOver && !itself?.contains(element) && !isClear();
    });
    return cover && `"${cover.ariaLabel ?? cover.textContent}"`;
  }

  // The lowest ledge is 60 high, so any that the chick could come down to is in this box.
  function wayDown() {
    const { x, y, height } = onScreen(chick.x, chick.x, 50, Math.max(chick.y, 50));
    return new DOMRect(x, y, innerWidth - x - 1, height);
  }

  function whatsHidden(isSettling) {
    const { x, y } = chick;
    const boxes = { "the chick or its gauge": onScreen(x - 102, x + 60, y - 30, y + 80) };
    if (!isSettling) boxes["the way down"] = wayDown();
    for (const [name, box] of Object.entries(boxes)) {
      if (whatHides(box)) return `${name} is behind ${whatHides(box)}`;
    }
  }

  // A notice may cover the figures, until it's dismissed.
  function whatsUnreadable() {
    if (document.querySelector("[role=alert]")) return;
    for (const words of document.querySelectorAll(".advice p, .rhythm, .effort p > *")) {
      if (parseFloat(getComputedStyle(words).fontSize) < 12) return `"${words.textContent}" is tiny`;
    }

    for (const panel of document.querySelectorAll(".advice p, .rhythm, .effort")) {
      const parts = [...panel.querySelectorAll("*")];
      const isCut = [panel, ...parts].some((part) => part.scrollWidth > part.clientWidth + 1);
      const cover = isCut ? "its own edge" : whatHides(panel.getBoundingClientRect(), panel);
      if (cover) return `"${panel.textContent}" is behind ${cover}`;
    }
  }

  // Space goes down and up in turn at the `beats`. It returns the first thing that's hidden, if any.
  // The camera has a moment to find the way down, from its close view of a chick that's setting off.
  window.fly = async (beats, lastTick) => {
    for (let tick = 0, next = 0; tick < lastTick; ) {
      while (beats[next] === tick) await sendKey(next++ % 2 ? "keyup" : "keydown", "Space", " ");
      const count = Math.min(10, (beats[next] ?? lastTick) - tick);
      await passTicks(count);
      tick += count;
      if (!document.querySelector(".advice")) return;

      // What's sliding in is looked at where it starts, and where it ends.
      let problem = document.getAnimations().length ? whatsHidden(tick < 180) : undefined;
      for (const animation of document.getAnimations()) animation.finish();
      problem ??= whatsHidden(tick < 180) ?? whatsUnreadable();
      if (problem) return `after ${tick} ticks, ${problem}`;
    }
  };
}

const sideways = [[568, 260], [667, 320], [844, 340]];
const mothersTimes = [23, 25, 36, 28, 28, 29, 34];

let seed = 1;
const between = (least, most) => least + ((seed = (seed * 48271) % 2147483647) % (most - least + 1));

// The sizes lean toward the smallest that the game is for.
function anySize() {
  const [width, height] = between(0, 1) ? [568, 260] : [320, 450];
  const more = () => between(0, [0, 60, 300, 900][between(0, 3)]);
  return [width + more(), height + more()];
}

// A few spells of climbing, gliding or falling, which end with Space up.
function anyBeats() {
  const beats = [];
  for (let spell = 0, tick = 0; spell < 5; spell++) {
    const [count, down, up] = [[12, 20, 22], [1, 200, 10], [1, 50, 150]][between(0, 2)];
    for (let i = 0; i < count; i++) {
      beats.push(tick, (tick += between(down / 2, 2 * down)));
      tick += between(up / 2, up);
    }
  }

  return beats;
}

await withTab(async (tab) => {
  await tab.stopTheClock();
  await tab.stopThePainting();
  await tab.runFirst(watch);
  const problems = [];
  async function fly(name, beats, lastTick) {
    const problem = await tab.run((...args) => fly(...args), beats, lastTick);
    if (problem) problems.push(`${name}: ${problem}`);
    return !problem;
  }

  for (const size of sideways) {
    await tab.resize(...size);
    await tab.openAfter(2);
    await fly(`a glide down The Long Water at ${size}`, [0, 84, 84], 1284);
    for (const [stretch, seconds] of mothersTimes.entries()) {
      await tab.openAfter(stretch);
      const name = `the mother's flight ${stretch + 1} at ${size}`;
      if (!(await fly(name, mothersBeats[stretch], 120 * seconds))) continue;
      const day = await tab.run((i) => JSON.parse(localStorage.journey).days[i], stretch);
      deepStrictEqual([day?.has_arrived, day?.ticks], [true, 120 * seconds], name);
    }
  }

  await tab.resize(568, 260);
  await tab.openAfter(2);
  await tab.failToSave();
  await fly("a splash under a notice", [0, 84], 600);

  // Chicks of any strength climb, splash and go back, on screens that change in mid-flight.
  for (let flight = 0; flight < 21; flight++) {
    await tab.openAfter(flight % 7, [0, 10, 200][flight % 3]);
    for (let part = 0; part < 2; part++) {
      const [size, beats] = [anySize(), anyBeats()];
      await tab.resize(...size);
      if (between(0, 1)) await tab.run(() => sendKey("keydown", "KeyB", "b"));
      await fly(`random flight ${flight} at ${size}`, beats, beats.at(-1) + 240);
    }
  }

  deepStrictEqual(problems, []);
});
