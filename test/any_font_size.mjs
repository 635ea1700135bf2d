#!/usr/bin/env node
// Checks the layout of each kind of screen at several font sizes: in the windows where one layout
// gives way to another, and in others that are drawn from a seed. WINDOWS says how many to draw.
import { findFaults } from "./lib/chromium.mjs";
import { layoutFaults } from "./lib/layout.mjs";

const edges = [
  [360, 640], [360, 1500], [560, 320], [699, 800], [700, 499], [840, 360], [899, 499], [899, 900],
  [900, 400], [900, 1400], [1080, 660], [1366, 768], [2560, 400], [2560, 1400],
];

let seed = 1;
function between(low, high) {
  seed = seed * 48271 % 2147483647;
  return low + seed % (high - low + 1);
}

const screens = {
  async "a crossroads with chalk, and its notes"(tab) {
    await tab.open("expedition", 1);
    await tab.click("East", "West", "North", "Looks right");
    await tab.run(() => document.querySelector("[aria-label='Notes on Post B']").dispatchEvent(new MouseEvent("click", { bubbles: true })));
  },
  async "a fork with a hint, on a full map"(tab) {
    await tab.open("trek", 56);
    await tab.tour();
    await tab.click("Hint");
  },
  async "the carrier's report"(tab) {
    await tab.click("Send for the carrier", "Skip to the end");
  },
  async "New district, with its warning"(tab) {
    await tab.click("New district");
  },
};

await findFaults(async (tab) => {
  const faults = [];
  for (const [screen, open] of Object.entries(screens)) {
    await open(tab);
    const drawn = Array.from({ length: Number(process.env.WINDOWS ?? 10) }, () => [between(360, between(400, 2000)), between(240, between(400, 1400))]);
    for (const [width, height] of [...edges, ...drawn]) {
      const isTouched = between(0, 2) === 0;
      await tab.setTouchScreen(isTouched);
      const found = await layoutFaults(tab, width, height, [between(9, 15), between(17, 23), 24]);
      faults.push(...found.map((fault) => `${screen}${isTouched ? ", by touch" : ""}, ${fault}`));
      await tab.run(() => [...document.querySelectorAll(".tools button")][1]?.click());
    }
  }

  return faults;
});
