#!/usr/bin/env node
// The page in a high-contrast theme, judged by its pixels.
import assert from "node:assert/strict";
import { withChromium } from "./support/chromium.mjs";

function boxesOf(tab, selector) {
  return tab.run((selector) => [...document.querySelectorAll(selector)]
    .map((element) => element.getBoundingClientRect().toJSON()), selector);
}

// The average red, green and blue of the middle of each box, as the window shows it.
async function coloursOf(tab, boxes) {
  const { data } = await tab.send("Page.captureScreenshot");
  return tab.run(async (data, boxes) => {
    const picture = await createImageBitmap(new Blob([Uint8Array.from(atob(data), (c) => c.charCodeAt(0))]));
    const pen = new OffscreenCanvas(picture.width, picture.height).getContext("2d");
    pen.drawImage(picture, 0, 0);
    return boxes.map(({ x, y, width, height }) => {
      const pixels = pen.getImageData(x + width / 4, y + height / 4, Math.ceil(width / 2), Math.ceil(height / 2)).data;
      return [0, 1, 2].map((channel) => pixels.filter((_, i) => i % 4 === channel)
        .reduce((sum, value) => sum + value, 0) / (pixels.length / 4));
    });
  }, data, boxes);
}

const distance = (a, b) => Math.hypot(...a.map((value, channel) => value - b[channel]));
const areAlike = (a, b) => distance(a, b) < 45;

// Reads the ribbon as a player would, by its legend. The years are given as runs that look alike.
async function readRibbon(tab, firstYear, lastYear) {
  const [[band], [dialog], legend] = await Promise.all([".band", ".look-back", ".legend i"].map((it) => boxesOf(tab, it)));
  const count = lastYear - firstYear + 1, width = band.width / count;
  const cells = Array.from({ length: count }, (_, i) => ({ ...band, x: band.x + i * width, width }));
  const margin = { x: dialog.x + 8, y: band.y, width: 4, height: 4 };
  const [plain, opening, seal, noHope, ...years] = await coloursOf(tab, [margin, ...legend, ...cells]);
  const marks = Object.entries({ plain, opening, "no hope": noHope });
  for (const [name, colour] of [...marks, ["seal", seal]]) {
    assert.equal(marks.filter(([other, mark]) => other !== name && areAlike(colour, mark)).length, 0, `"${name}" looks like another mark`);
  }

  return (from, to) => [...new Set(years.slice(from - firstYear, to - firstYear + 1)
    .map((colour) => marks.find(([, mark]) => areAlike(colour, mark))?.[0]))].join(" and ");
}

async function lookBack(tab) {
  await tab.wait(30000);
  await tab.click("Look back");
}

// A year in which something begins or ends has some of each mark, and so isn't read.
async function ribbonsCanBeRead(tab) {
  await tab.click("Proboscia");
  await tab.click("Begin");
  await lookBack(tab);
  let years = await readRibbon(tab, 1242, 1282);
  assert.deepEqual(
    [years(1242, 1250), years(1252, 1253), years(1255, 1262), years(1264, 1265), years(1267, 1282)],
    ["plain", "opening", "plain", "opening", "no hope"],
  );

  await tab.click("Mellifera");
  await tab.click("Begin");
  await tab.wait(600);
  await tab.click("Abdicate");
  await lookBack(tab);
  years = await readRibbon(tab, 1270, 1310);
  assert.equal(years(1271, 1310), "no hope");
  const [[band], seals] = [await boxesOf(tab, ".band"), await boxesOf(tab, ".pendants .wax")];
  assert.deepEqual(seals.map((seal) => 1270 + Math.floor(41 * (seal.x + seal.width / 2 - band.x) / band.width)), [1270]);

  // The seal's letter is in its middle, so this looks at its left side.
  const side = ({ x, y, width, height }) => ({ x: x + width / 8, y: y + height * 0.4, width: width / 5, height: height / 5 });
  const [hanging, inLegend] = await coloursOf(tab, [...seals, ...await boxesOf(tab, ".legend .wax")].map(side));
  assert(areAlike(hanging, inLegend), "the legend's seal isn't the ribbon's");
}

await withChromium(async (open) => {
  for (const scheme of ["dark", "light"]) {
    const tab = await open();
    await tab.resize(1280, 800);
    await tab.setMedia({ "forced-colors": "active", "prefers-color-scheme": scheme });
    await ribbonsCanBeRead(tab);
  }
});
