#!/usr/bin/env node
// The page in a high-contrast theme, judged by its pixels.
import assert from "node:assert/strict";
import { withChromium } from "./support/chromium.mjs";

function boxesOf(tab, selector) {
  return tab.run((selector) => [...document.querySelectorAll(selector)]
    .map((element) => element.getBoundingClientRect().toJSON()), selector);
}

// The average red, green and blue of the middle of each box, as the window shows it.
async function coloursOf(tab, boxes) {
  const { data } = await tab.send("Page.captureScreenshot");
  return tab.run(async (data, boxes) => {
    const picture = await createImageBitmap(new Blob([Uint8Array.from(atob(data), (c) => c.charCodeAt(0))]));
    const pen = new OffscreenCanvas(picture.width, picture.height).getContext("2d");
    pen.drawImage(picture, 0, 0);
    return boxes.map(({ x, y, width, height }) => {
      const pixels = pen.getImageData(x + width / 4, y + height / 4, Math.ceil(width / 2), Math.ceil(height / 2)).data;
      return [0, 1, 2].map((channel) => pixels.filter((_, i) => i % 4 === channel)
        .reduce((sum, value) => sum + value, 0) / (pixels.length / 4));
    });
  }, data, boxes);
}

const distance = (a, b) => Math.hypot(...a.map((value, channel) => value - b[channel]));
const areAlike = (a, b) => distance(a, b) < 45;

// Reads the ribbon as a player would, by its legend. The years are given as runs that look alike.
async function readRibbon(tab, firstYear, lastYear) {
  const [[band], [dialog], legend] = await Promise.all([".band", ".look-back", ".legend i"].map((it) => boxesOf(tab, it)));
  const count = lastYear - firstYear + 1, width = band.width / count;
  const cells = Array.from({ length: count }, (_, i) => ({ ...band, x: band.x + i * width, width }));
  const margin = { x: dialog.x + 8, y: band.y, width: 4, height: 4 };
  const [plain, opening, seal, noHope, ...years] = await coloursOf(tab, [margin, ...legend, ...cells]);
  const marks = Object.entries({ plain, opening, "no hope": noHope });
  for (const [name, colour] of [...marks, ["seal", seal]]) {
    assert.equal(marks.filter(([other, mark]) => other !== name && areAlike(colour, mark)).length, 0, `"${name}" looks like another mark`);
  }

  return (from, to) => [...new Set(years.slice(from - firstYear, to - firstYear + 1)
    .map((colour) => marks.find(([, mark]) => areAlike(colour, mark))?.[0]))].join(" and ");
}

async function lookBack(tab) {
  await tab.wait(30000);
  await tab.click("Look back");
}

// A year in which something begins or ends has some of each mark, and so isn't read.
async function ribbonsCanBeRead(tab) {
  await tab.click("Proboscia");
  await tab.click("Begin");
  await lookBack(tab);
  let years = await readRibbon(tab, 1242, 1282);
  assert.deepEqual(
    [years(1242, 1250), years(1252, 1253), years(1255, 1262), years(1264, 1265), years(1267, 1282)],
    ["plain", "opening", "plain", "opening", "no hope"],
  );

  await tab.click("Mellifera");
  await tab.click("Begin");
  await tab.wait(600);
  await tab.click("Abdicate");
  await lookBack(tab);
  years = await readRibbon(tab, 1270, 1310);
  assert.equal(years(1271, 1310), "no hope");
  const [[band], seals] = [await boxesOf(tab, ".band"), await boxesOf(tab, ".pendants .wax")];
  assert.deepEqual(seals.map((seal) => 1270 + Math.floor(41 * (seal.x + seal.width / 2 - band.x) / band.width)), [1270]);

  // The seal's letter is in its middle, so this looks at its left side.
  const side = ({ x, y, width, height }) => ({ x: x + width / 8, y: y + height * 0.4, width: width / 5, height: height / 5 });
  const [hanging, inLegend] = await coloursOf(tab, [...seals, ...await boxesOf(tab, ".legend .wax")].map(side));
  assert(areAlike(hanging, inLegend), "the legend's seal isn't the ribbon's");
}

// A mark is a wordless element that's drawn by its background, which is what such a theme removes.
async function everyMarkShows(tab, theme) {
  await tab.setMedia({});
  const names = await tab.run(() => {
    window.marks = [...(document.querySelector(".look-back") ?? document).querySelectorAll("div, span, i")]
      .filter((element) => element.childElementCount === 0 && element.textContent.trim().length <= 1)
      .filter((element) => !getComputedStyle(element).background.startsWith("rgba(0, 0, 0, 0) none"));
    return marks.map((mark) => `.${mark.parentElement.className} > .${mark.className}`);
  });
  assert(names.length >= 5, "the marks weren't found");

  await tab.setMedia(theme);
  const boxes = await tab.run(() => marks.map((mark) => mark.getBoundingClientRect().toJSON()));
  const shown = await coloursOf(tab, boxes);
  await tab.run(() => marks.forEach((mark) => { mark.style.visibility = "hidden" }));
  const hidden = await coloursOf(tab, boxes);
  await tab.run(() => marks.forEach((mark) => { mark.style.visibility = "" }));
  assert.deepEqual(names.filter((_, i) => areAlike(shown[i], hidden[i])), [], "these marks don't show");
}

// The picked year stands out from each kind of year that it can be.
async function thePickShows(tab) {
  for (const key of ["Home", "End"]) {
    await tab.run((key) => document.querySelector(".picker").dispatchEvent(new KeyboardEvent("keydown", { key, bubbles: true })), key);
    const [clasp] = await boxesOf(tab, ".clasp");
    const edge = [-1, 1, 3].map((offset) => ({ x: Math.round(clasp.x) + offset - 1, y: clasp.y, width: 2, height: clasp.height }));
    const colours = await coloursOf(tab, edge);
    assert(!areAlike(colours[1], colours[0]) && !areAlike(colours[1], colours[2]), `the pick doesn't show after ${key}`);
  }
}

async function nothingIsLost(tab, theme) {
  await tab.click("Mellifera");
  await tab.click("Begin");
  await tab.wait(6500);
  await tab.click("Abdicate");
  await everyMarkShows(tab, theme);
  await tab.wait(3000);
  await tab.click("Abdicate");
  await lookBack(tab);
  await everyMarkShows(tab, theme);
  await thePickShows(tab);
}

await withChromium(async (open) => {
  for (const scheme of ["dark", "light"]) {
    const tab = await open();
    await tab.resize(1280, 800);
    const theme = { "forced-colors": "active", "prefers-color-scheme": scheme };
    await tab.setMedia(theme);
    await nothingIsLost(tab, theme);
    await ribbonsCanBeRead(tab);
  }
});
