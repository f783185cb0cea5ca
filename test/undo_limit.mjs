#!/usr/bin/env node
// A page test would take minutes over this many moves.
import assert from "node:assert/strict";
import { withChromium } from "./support/chromium.mjs";

await withChromium(async (open) => {
  const tab = await open({ width: 1280, height: 800 });
  await tab.click("Small hint");
  await tab.clickQuickly("Starts at B", 1000);
  await tab.clickQuickly("Undo", 999);
  assert.ok(!(await tab.isDisabled("Undo")), "Undo goes back 1,000 moves");
  await tab.click("Undo");
  assert.ok(await tab.isDisabled("Undo"), "Undo goes back no further");
  assert.equal(await tab.marks("Kitchen Plot"), "#...............");
});
