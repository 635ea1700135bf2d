#!/usr/bin/env node
// Reads the map's pixels. Wherever she stands, each mileage has to have all of its ink, and bare
// paper all round it, whatever else is drawn there. Most of her ring has to show too.
import { findFaults } from "./lib/chromium.mjs";

// These have the shortest lanes on any map.
const districts = [["trek", 56], ["trek", 143], ["expedition", 852], ["ramble", 164]];

// A picture has this many pixels across each of the page's.
const detail = 3;

async function picture(tab) {
  const box = await tab.run(() => document.querySelector(".map").getBoundingClientRect().toJSON());
  const clip = { x: box.x, y: box.y, width: box.width, height: box.height, scale: detail };
  return (await tab.send("Page.captureScreenshot", { clip, optimizeForSpeed: true })).data;
}

// A picture of the mileages alone, with their ink in pure red and a margin round it in pure blue.
async function stencil(tab) {
  await tab.run(() => {
    document.querySelector(".map svg").style.visibility = "hidden";
    for (const figure of document.querySelectorAll(".mileage text")) {
      figure.style.cssText =
        "visibility: visible; fill: #f00; stroke: #00f; stroke-width: 2.5; stroke-linejoin: round; paint-order: stroke";
    }
  });

  const taken = await picture(tab);
  await tab.run(() => {
    for (const element of document.querySelectorAll(".map svg, .mileage text")) element.style.cssText = "";
  });

  return taken;
}

// This runs in the page.
async function compare(stencilPng, mapPng, detail) {
  const [wanted, drawn] = await Promise.all([stencilPng, mapPng].map(async (png) => {
    const bitmap = await createImageBitmap(new Blob([Uint8Array.from(atob(png), (byte) => byte.charCodeAt(0))]));
    const pen = new OffscreenCanvas(bitmap.width, bitmap.height).getContext("2d");
    pen.drawImage(bitmap, 0, 0);
    return pen.getImageData(0, 0, bitmap.width, bitmap.height);
  }));

  const map = document.querySelector(".map").getBoundingClientRect();
  function colour(image, x, y) {
    const at = 4 * (Math.round((y - map.y) * detail) * image.width + Math.round((x - map.x) * detail));
    return image.data.subarray(at, at + 3);
  }

  const isInk = ([red, green]) => red > 140 && green < 90;
  const isPaper = ([red, green]) => red > 190 && green > 190;
  const faults = [];
  for (const figure of document.querySelectorAll(".mileage text")) {
    const box = figure.getBoundingClientRect(), ink = [], margin = [];
    for (let x = box.left - 2; x < box.right + 2; x += 1 / detail) {
      for (let y = box.top; y < box.bottom; y += 1 / detail) {
        const part = { "255,0,0": ink, "0,0,255": margin }[colour(wanted, x, y).join()];
        part?.push(colour(drawn, x, y));
      }
    }

    if (ink.length < 20 || !ink.every(isInk)) faults.push(`some of a ${figure.textContent} is hidden`);
    if (!margin.every(isPaper)) faults.push(`something touches a ${figure.textContent}`);
  }

  const ring = document.querySelector(".rambler");
  if (ring) {
    const round = Array.from({ length: 60 }, (_, i) => ring.getPointAtLength(ring.getTotalLength() * i / 60));
    const shown = round
      .map(({ x, y }) => new DOMPoint(x, y).matrixTransform(ring.getScreenCTM()))
      .filter(({ x, y }) => isInk(colour(drawn, x, y)));
    if (shown.length < 33) faults.push(`only ${shown.length} sixtieths of her ring show`);
  }

  return faults;
}

await findFaults(async (tab) => {
  const faults = [];
  await tab.resize(1280, 800);
  for (const [outing, number] of districts) {
    await tab.open(outing, number);

    // Each post gets a badge.
    await tab.tour(() => tab.click("Turn clockwise"));
    const figures = await stencil(tab);
    async function look(when) {
      const found = await tab.run(compare, figures, await picture(tab), detail);
      faults.push(...found.map((fault) => `${outing} ${number}, ${when}: ${fault}`));
    }

    await tab.tour((place) => look(`at ${place}`));
    await tab.click("Hint");
    await tab.run(() => document.querySelector("[aria-label='Notes on Post A']").focus({ focusVisible: true }));
    await look("with a hint, and the focus on Post A");
    await tab.click("Send for the carrier", "Skip to the end");
    await look("with the cart and the stars");
  }

  return faults;
});
