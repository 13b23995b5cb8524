#!/usr/bin/env node
// The page with the browser's text set larger than 16 pixels.
import assert from "node:assert/strict";
import { withChromium } from "./support/chromium.mjs";

const stage = ".year, .tree, .forecast li, .power button, .seals";

// Each of these runs in the page.

function outOfView(selector) {
  return [...document.querySelectorAll(selector)].filter((element) => {
    const box = element.getBoundingClientRect();
    return box.left < 0 || box.top < 0 || box.right > innerWidth || box.bottom > innerHeight;
  }).map((element) => element.getAttribute("class") ?? element.textContent);
}

function sizeOf(selector) {
  return parseFloat(getComputedStyle(document.querySelector(selector)).fontSize);
}

async function melliferaFitsAPhone(open) {
  const tab = await open();
  for (const [width, height] of [[360, 640], [640, 360], [844, 390]]) {
    await tab.resize(width, height);
    await tab.setTextSize(16);
    const usualLaw = await tab.run(sizeOf, ".law li");
    for (const size of [20, 24]) {
      const where = `at ${width} by ${height}, with text of ${size}`;
      await tab.setTextSize(size);
      await tab.click("Start over");
      assert.deepEqual(await tab.run(outOfView, `${stage}, .prologue`), [], `before Begin ${where}`);
      await tab.click("Begin");
      await tab.wait(1000);
      assert.deepEqual(await tab.run(outOfView, stage), [], `after Begin ${where}`);
      assert(await tab.run(sizeOf, ".law li") > usualLaw, `the law is no larger ${where}`);
    }
  }
}

await withChromium(async (open) => {
  await melliferaFitsAPhone(open);
});
