#!/usr/bin/env node
// The longest name with a two-digit figure, painted and chalked, at the browser's largest font size.
import { findFaults } from "./lib/chromium.mjs";
import { layoutFaults } from "./lib/layout.mjs";

await findFaults(async (tab) => {
  const faults = [];
  async function expectTexts(selector, wanted) {
    const shown = (await tab.texts(selector)).join(", ");
    if (shown !== wanted) faults.push(`${selector} has ${shown}, and not ${wanted}`);
  }

  await tab.open("stroll", 337);
  await expectTexts(
    ".lane :is(.direction, .line)",
    "North, Ashby 4, East, Elstow 9, Nettlebed 11, South, Cobham 5, West, Foxton 4",
  );

  await expectTexts(".finger text", "Ashby, 4, Elstow, 9, Nettlebed, 11, Cobham, 5, Foxton, 4");
  for (const [width, height] of [[900, 660], [1024, 650], [1366, 650], [390, 800], [844, 390]]) {
    faults.push(...await layoutFaults(tab, width, height, [24]));
  }

  await tab.open("expedition", 1);
  await tab.click("East", "West", "North", "Looks right");
  await expectTexts(".lane:has(.chalk) :is(.direction, .line)", "North, Ripple 10, Nettlebed 10");
  for (const [width, height] of [[900, 660], [360, 640]]) {
    faults.push(...await layoutFaults(tab, width, height, [24]));
  }

  return faults;
});
