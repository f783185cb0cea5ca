#!/usr/bin/env node
// Every canvas is wiped when the browser restarts its graphics, which a page test can't bring about.
import assert from "node:assert/strict";
import { becomesTrue, sleep, withChromium } from "./support/chromium.mjs";

const picture = async (tab) => (await tab.send("Page.captureScreenshot")).data;
const saved = (tab) => tab.read("JSON.stringify(localStorage)");

// Chromium doesn't always smooth a button's corners the same way twice, so the rest is hidden.
const showOnlyCanvases = (tab) =>
  tab.read(`document.head.appendChild(document.createElement("style")).textContent =
    "body :not(canvas) { visibility: hidden } canvas { visibility: visible }"`);

// Waits for the page to stop moving.
async function stillPicture(tab) {
  for (let last; ; await sleep(500)) {
    const now = await picture(tab);
    if (now === last) return now;
    last = now;
  }
}

// Restarts the graphics, and expects the canvases to look as they did, and nothing new to be saved.
async function expectRecovery(tab, name) {
  await showOnlyCanvases(tab);
  const [pictureBefore, savedBefore] = [await stillPicture(tab), await saved(tab)];
  await tab.read(`window.wasLost = false;
    document.addEventListener("contextlost", () => (window.wasLost = true), true)`);
  await tab.sendToBrowser("Browser.crashGpuProcess");
  assert.ok(await becomesTrue(30, () => tab.read("window.wasLost")), "the canvases are lost");
  await sleep(200); // Until the next frame, the old picture may still show.
  const isBack = await becomesTrue(5, async () => (await picture(tab)) === pictureBefore);
  assert.ok(isBack, `${name} is drawn again`);
  assert.equal(await saved(tab), savedBefore);
}

await withChromium(async (open) => {
  const tab = await open({ width: 1280, height: 800 });
  await tab.click("Hint");
  assert.equal(await tab.marks("Kitchen Plot"), "#.#.#.#.........");
  await expectRecovery(tab, "a hinted field");
  await tab.click("Undo");
  assert.equal(await tab.marks("Kitchen Plot"), "................");
  assert.ok(await tab.isDisabled("Undo"));
});

await withChromium(async (open) => {
  const tab = await open({ width: 1280, height: 800 });
  while (!(await tab.isDisabled("Hint"))) await tab.click("Hint");
  await expectRecovery(tab, "a sprouted field");
});

// Between them, these screens have every canvas. All that they show is compared, so one that's added
// to any of them is tested too.
for (const label of ["Starts at B", "How to play", "Fields"]) {
  await withChromium(async (open) => {
    const tab = await open({ width: 1280, height: 800 });
    await tab.click(label);
    await expectRecovery(tab, `the screen after "${label}"`);
    await expectRecovery(tab, `the screen after "${label}", a second time,`);
  });
}
