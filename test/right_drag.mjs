#!/usr/bin/env node
// A page test can click with the right button, but can't drag with it.
import assert from "node:assert/strict";
import { withChromium } from "./support/chromium.mjs";

// The middle of one of the strip's eight plots, counted from 1. In a wide window the strip is scaled
// to its height, which is 2.49 plots, and the plots' middles are 0.89 from its top.
const stripPlot = (tab, number) => tab.read(`{
  const box = document.querySelector("#strip").getBoundingClientRect();
  const plot = box.height / 2.49;
  ({ x: box.x + box.width / 2 + (${number} - 4.5) * plot, y: box.y + 0.89 * plot });
}`);

await withChromium(async (open) => {
  const tab = await open({ width: 1280, height: 800 });
  for (const [type, number] of [["mousePressed", 4], ["mouseMoved", 6], ["mouseReleased", 6]]) {
    await tab.send("Input.dispatchMouseEvent", { type, button: "right", ...(await stripPlot(tab, number)) });
  }
  assert.equal(await tab.marks("Kitchen Plot"), "...x..xx........");
  await tab.click("Undo");
  assert.equal(await tab.marks("Kitchen Plot"), "................");
});
