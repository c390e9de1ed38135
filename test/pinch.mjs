#!/usr/bin/env node
// No pinch zooms the game in, though a swipe still scrolls a card. A page test's zoom ends when the
// fingers lift, so this drives the built site in Chromium.
import { deepStrictEqual } from "node:assert";
import { setTimeout as sleep } from "node:timers/promises";
import { withTab } from "./chromium.mjs";

const middle = ({ x, y, width, height }) => [x + width / 2, y + height / 2];

await withTab(async (tab) => {
  const zoom = () => tab.run(() => visualViewport.scale);
  const pinch = ([x, y]) => tab.slide([[x, y - 40], [x, y + 40]], [[x, y - 95], [x, y + 95]]);

  // The wait keeps two of these from counting as a double click.
  async function click(label) {
    await sleep(550);
    await tab.run((label) => {
      [...document.querySelectorAll("button")].find((it) => it.textContent === label).click();
    }, label);
  }

  // A chick that only sits there sees the sun set.
  async function endFlight() {
    await tab.run(async () => {
      for (const type of ["keydown", "keyup"]) await sendKey(type, "Space", " ");
      for (let i = 0; i < 800; i++) await passTicks(12);
    });
    await tab.until(() => document.querySelector(".sheet") !== null);
  }

  const problems = [];

  // Pinches the card that's showing, and goes on to a flight by these buttons.
  async function pinchAndFly(name, labels) {
    await pinch(middle(await tab.box(".sheet")));
    for (const label of labels) await click(label);
    await tab.tap([100, 100]);
    const seen = `zoom ${await zoom()}, ${await tab.strokes()}`;
    if (seen !== "zoom 1, 1 flap, 1 kick") problems.push(`after a pinch on ${name}: ${seen}`);
    await tab.send("Emulation.setPageScaleFactor", { pageScaleFactor: 1 });
  }

  await tab.stopTheClock();
  await tab.stopThePainting();
  await tab.resize(390, 700);
  await tab.openAfter(0);
  await endFlight();
  await pinchAndFly("the night", ["Wake up"]);
  await tab.openAfter(1);
  await click("Races");
  await pinchAndFly("the list of races", ["The First Hop"]);
  await tab.openAfter(7);
  await pinchAndFly("the ending", ["Races", "The First Hop"]);

  // Spreads two fingers from each button, and from a grid of other places. The canyon comes last,
  // since a finger there starts a flight.
  async function pinchEverywhere(name) {
    await tab.finishAnimations();
    const places = await tab.run(() => {
      const boxes = [...document.querySelectorAll("button")].map((it) => it.getBoundingClientRect());
      const buttons = boxes.map((box) => [box.x + box.width / 2, box.y + box.height / 2]);
      const grid = [100, 300].flatMap((x) => [150, 350, 550].map((y) => [x, y]));
      const isSolid = (place) => document.elementFromPoint(...place)?.matches(":not(canvas)");
      return [...grid.filter(isSolid), ...buttons.slice(-4).filter(isSolid), [100, 150]];
    });
    for (const [x, y] of places) {
      await tab.slide([[x - 8, y], [x + 8, y]], [[20, 250], [370, 450]]);
      if ((await zoom()) === 1) continue;
      problems.push(`a pinch from ${[x, y].map(Math.round)} zooms ${name}`);
      await tab.send("Emulation.setPageScaleFactor", { pageScaleFactor: 1 });
    }
  }

  async function swipe(name) {
    await tab.resize(568, 260, false);
    const [x, y] = middle(await tab.box(".sheet"));
    await tab.slide([[x, y + 60]], [[x, y - 60]]);
    await sleep(300);
    const isScrolled = () => [...document.querySelectorAll("main *")].some((it) => it.scrollTop > 0);
    if (!(await tab.run(isScrolled))) problems.push(`a swipe doesn't scroll ${name}`);
    await tab.resize(390, 700, false);
  }

  const press = (code, key) => tab.run((...args) => sendKey("keydown", ...args), code, key);
  const steps = {
    fly: () => press("Space", " "),
    pause: () => press("KeyP", "p"),
    end: endFlight,
    failToSave: () => tab.failToSave(),
  };

  // Not every browser obeys the viewport tag's limit, so the rest is tried without it.
  await tab.resize(390, 700, false);

  // Each screen has its stretches finished, the steps or buttons that lead to it, and whether it
  // scrolls on a phone that's on its side.
  for (const [name, stretches, way, scrolls] of [
    ["the morning", 1, []],
    ["a flight", 1, ["fly"]],
    ["a notice", 1, ["fly", "failToSave"]],
    ["a pause", 1, ["fly", "pause"]],
    ["the question", 1, ["fly", "pause", "Hatch a new chick"]],
    ["the night", 1, ["end"], true],
    ["the ending", 7, [], true],
    ["the list of races", 7, ["Races"], true],
    ["a race's start", 1, ["Races", "The First Hop"]],
    ["a race's end", 1, ["Races", "The First Hop", "end"]],
  ]) {
    await tab.openAfter(stretches);
    for (const step of way) await (steps[step] ?? click)(step);
    if (scrolls) await swipe(name);
    await pinchEverywhere(name);
  }

  deepStrictEqual(problems, []);
});
