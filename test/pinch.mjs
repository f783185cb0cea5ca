#!/usr/bin/env node
// A page test's zoom ends when its fingers lift, so the zoomed page is tried here.
import assert from "node:assert/strict";
import { sleep, withChromium } from "./support/chromium.mjs";

const title = "World's End";
const sown = (...plots) => Array.from({ length: 100 }, (_, at) => (plots.includes(at) ? "#" : ".")).join("");

// A touch is placed in the page's own pixels, from the corner of the part that's zoomed in on.
const onScreen = (tab, x, y) =>
  tab.read(`({ x: ${x} - visualViewport.offsetLeft, y: ${y} - visualViewport.offsetTop })`);

const middleOf = (tab, selector) => tab.read(`{
  const box = document.querySelector("${selector}").getBoundingClientRect();
  ({ x: box.x + box.width / 2, y: box.y + box.height / 2 });
}`);

// Puts the fingers down in turn, moves each by its `dx`, and lifts them.
async function gesture(tab, fingers) {
  const touch = async (type, down, share) => {
    const touchPoints = down.map(({ x, y, dx = 0 }, id) => ({ id, x: x + dx * share, y }));
    await tab.send("Input.dispatchTouchEvent", { type, touchPoints });
    await sleep(20);
  };
  for (let count = 1; count <= fingers.length; count++) await touch("touchStart", fingers.slice(0, count), 0);
  for (let step = 1; step <= 10; step++) await touch("touchMove", fingers, step / 10);
  await sleep(200); // Otherwise the page is flung onward.
  await touch("touchEnd", []);
  await sleep(600);
}

await withChromium(async (open) => {
  for (const canvas of ["#strip", "#field"]) {
    const tab = await open({ width: 390, height: 844, isPhone: true });
    await tab.click("Fields");
    await tab.click(title);
    const { x, y } = await middleOf(tab, canvas);
    await gesture(tab, [{ x, y, dx: -100 }, { x: x + 60, y, dx: 100 }]);
    assert.ok((await tab.read("visualViewport.scale")) > 1.5, `a pinch on ${canvas} zooms`);

    const left = await tab.read("visualViewport.offsetLeft");
    const spot = await onScreen(tab, x, y);
    await gesture(tab, [{ ...spot, dx: 40 }, { ...spot, x: spot.x + 30, dx: 40 }]);
    const movedLeft = await tab.read("visualViewport.offsetLeft");
    assert.ok(movedLeft < left - 10, "two fingers move about the zoomed page");
    assert.equal(await tab.marks(title), "");
    assert.ok(await tab.isDisabled("Undo"));

    if (canvas === "#field") {
      // The field's middle is in row 4, column 5, and a plot is 24 pixels wide.
      await gesture(tab, [await onScreen(tab, x, y)]);
      assert.equal(await tab.marks(title), sown(34));
      await gesture(tab, [{ ...(await onScreen(tab, x, y + 24)), dx: 48 }]);
      assert.equal(await tab.marks(title), sown(34, 44, 45, 46));
      assert.equal(await tab.read("visualViewport.offsetLeft"), movedLeft);
    }
    await tab.close();
  }
});
