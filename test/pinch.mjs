#!/usr/bin/env node
// No pinch leaves the game zoomed in. A page test's zoom ends when the fingers lift, so this drives
// the built site in Chromium.
import { deepStrictEqual } from "node:assert";
import { setTimeout as sleep } from "node:timers/promises";
import { withTab } from "./chromium.mjs";

const middle = ({ x, y, width, height }) => [x + width / 2, y + height / 2];

await withTab(async (tab) => {
  const zoom = () => tab.run(() => visualViewport.scale);
  const pinch = ([x, y]) => tab.slide([[x, y - 40], [x, y + 40]], [[x, y - 95], [x, y + 95]]);

  // The wait keeps two of these from counting as a double click.
  async function click(label) {
    await sleep(550);
    await tab.run((label) => {
      [...document.querySelectorAll("button")].find((it) => it.textContent === label).click();
    }, label);
  }

  // A chick that only sits there sees the sun set.
  async function endFlight() {
    await tab.run(async () => {
      for (const type of ["keydown", "keyup"]) await sendKey(type, "Space", " ");
      for (let i = 0; i < 770; i++) await passTicks(12);
    });
    await tab.until(() => document.querySelector(".sheet") !== null);
  }

  const problems = [];

  // Pinches the card that's showing, and goes on to a flight by these buttons.
  async function pinchAndFly(name, labels) {
    await pinch(middle(await tab.box(".sheet")));
    for (const label of labels) await click(label);
    await tab.tap([100, 100]);
    const seen = `zoom ${await zoom()}, ${await tab.strokes()}`;
    if (seen !== "zoom 1, 1 flap, 1 kick") problems.push(`after a pinch on ${name}: ${seen}`);
    await tab.send("Emulation.setPageScaleFactor", { pageScaleFactor: 1 });
  }

  await tab.stopTheClock();
  await tab.resize(390, 700);
  await tab.openAfter(0);
  await endFlight();
  await pinchAndFly("the night", ["Wake up"]);
  await tab.openAfter(1);
  await click("Races");
  await pinchAndFly("the list of races", ["The First Hop"]);
  await tab.openAfter(7);
  await pinchAndFly("the ending", ["Races", "The First Hop"]);

  deepStrictEqual(problems, []);
});
