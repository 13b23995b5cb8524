#!/usr/bin/env node
// The page with the browser's text set larger than 16 pixels.
import assert from "node:assert/strict";
import { withChromium } from "./support/chromium.mjs";

const stage = ".year, .tree, .forecast li, .power button, .seals";

// Each of these runs in the page.

function outOfView(selector) {
  return [...document.querySelectorAll(selector)].filter((element) => {
    const box = element.getBoundingClientRect();
    return box.left < 0 || box.top < 0 || box.right > innerWidth || box.bottom > innerHeight;
  }).map((element) => element.getAttribute("class") ?? element.textContent);
}

function sizeOf(selector) {
  return parseFloat(getComputedStyle(document.querySelector(selector)).fontSize);
}

// The parts that cover one another, or stick out of the button's panel or the page.
function collisions() {
  const all = (selector) => [...document.querySelectorAll(selector)]
    .map((element) => ({ element, box: element.getBoundingClientRect() }))
    .filter(({ box }) => box.width > 0);
  const name = ({ element }) => element.getAttribute("class") ?? element.textContent;
  const overlap = (a, b) => a.left < b.right && b.left < a.right && a.top < b.bottom && b.top < a.bottom;
  const crossings = (these, those) => all(these).flatMap((one) => all(those)
    .filter((other) => one.element !== other.element && overlap(one.box, other.box))
    .map((other) => `${name(one)} meets ${name(other)}`));
  const spills = (inner, outer) => all(outer).flatMap(({ element, box: frame }) => all(inner)
    .filter((part) => element.contains(part.element))
    .filter(({ box }) => box.left < frame.left || box.right > frame.right || box.top < frame.top || box.bottom > frame.bottom)
    .map((part) => `${name(part)} is outside ${outer}`));
  const words = "h1, nav, .controls, .year, .prologue, .plan, .advice, .forecast :is(b, small), .power > *";
  return [
    ...crossings(words, words),
    ...crossings(".tapestry, .plan", ".throne"),
    ...crossings(".relative .frame", ".almanac, .gazette li, .picture button, .plan"),
    ...spills(".advice, li, b, small, button, .seals span", ".throne"),
    ...spills(".relative .frame", ".picture"),
    ...spills("aside ol", "section"),
    ...all(".relative .frame").filter(({ box }) => box.height < 10).slice(0, 1).map(() => "the faces are tiny"),
    ...all("aside ol").filter(({ element, box }) => box.height < Math.min(element.scrollHeight - 1, 80))
      .map(() => "a parchment has no room"),
    ...all("html, aside, aside ol, dialog").filter(({ element }) => element.scrollWidth > element.clientWidth)
      .map(({ element }) => `${element.localName} is too wide`),
  ];
}

// The size of all the text that's drawn, apart from the tree's, which is part of a picture.
function textSizes() {
  return [...document.querySelectorAll(".page :not(svg *)")]
    .filter((element) => [...element.childNodes].some((node) => node.nodeType === Node.TEXT_NODE && node.data.trim()))
    .map((element) => ({
      text: element.textContent,
      size: parseFloat(getComputedStyle(element).fontSize),
      mustGrow: element.closest("aside, dialog") !== null,
    }));
}

const phones = [[360, 640], [640, 360]];

// Each layout where it's smallest, and where its text has most room to grow in one direction.
const layouts = [
  ...phones, [390, 844], [735, 735], [735, 1100], [1023, 360], [736, 607], [932, 607], [1023, 607], [1920, 607],
  [736, 1100], [1023, 735], [1024, 608], [1024, 912], [1280, 736], [1366, 844], [1920, 1100],
];

async function expectFit(tab, windows, scene) {
  const faults = [];
  for (const [width, height] of windows) {
    await tab.resize(width, height);
    await tab.setTextSize(16);
    const usual = await tab.run(textSizes);
    for (const size of [17, 20, 24]) {
      await tab.setTextSize(size);
      const found = [
        ...(await tab.run(outOfView, `${stage}, .page > header, .prologue, .plan`)).map((part) => `${part} is out of view`),
        ...await tab.run(collisions),
      ];
      const sizes = await tab.run(textSizes);
      assert.deepEqual(sizes.map(({ text }) => text), usual.map(({ text }) => text));
      for (const [i, { text, size: drawn, mustGrow }] of sizes.entries()) {
        const least = usual[i].size * (mustGrow || (width === 1920 && height === 1100) ? size / 16 : 1);
        if (drawn < least - 0.01) found.push(`"${text}" is ${drawn} pixels, and not ${least}`);
      }

      if (found.length > 0) faults.push(`${width} by ${height} at ${size}: ${found.slice(0, 3).join("; ")}`);
    }
  }

  assert.equal(faults.length, 0, `${scene}, ${faults.length} didn't fit:\n${faults.join("\n")}`);
}

async function melliferaFitsAPhone(open) {
  const tab = await open();
  for (const [width, height] of [[360, 640], [640, 360], [844, 390]]) {
    await tab.resize(width, height);
    await tab.setTextSize(16);
    const usualLaw = await tab.run(sizeOf, ".law li");
    for (const size of [20, 24]) {
      const where = `at ${width} by ${height}, with text of ${size}`;
      await tab.setTextSize(size);
      await tab.click("Start over");
      assert.deepEqual(await tab.run(outOfView, `${stage}, .prologue`), [], `before Begin ${where}`);
      await tab.click("Begin");
      await tab.wait(1000);
      assert.deepEqual(await tab.run(outOfView, stage), [], `after Begin ${where}`);
      assert(await tab.run(sizeOf, ".law li") > usualLaw, `the law is no larger ${where}`);
    }
  }
}

await withChromium(async (open) => {
  await melliferaFitsAPhone(open);

  const tab = await open();
  await tab.click("High Muddle");
  await tab.click("Begin");
  await tab.wait(42000);
  await tab.click("Ask the astrologer");
  await expectFit(tab, layouts, "With the goal and the astrologer's plan");

  await tab.click("Mellifera");
  await tab.click("Begin");
  await tab.wait(39900);
  await expectFit(tab, [[1024, 912]], "With a granddaughter in the narrowest parchment");

  await tab.click("Proboscia");
  await tab.click("Begin");
  await tab.wait(25900);
  await expectFit(tab, layouts, "With a full tree");

  const dialogWindows = [...phones, [1366, 768]];
  await tab.wait(3000);
  await expectFit(tab, dialogWindows, "In the epilogue");
  await tab.click("Look back");
  await expectFit(tab, dialogWindows, "In the look back");
  await tab.click("Go back");
  await tab.click("How to play");
  await expectFit(tab, dialogWindows, "In the help");
});
