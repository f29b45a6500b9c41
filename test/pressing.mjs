#!/usr/bin/env node
// Leaving the threshold's field applies it, which can move things. Whichever button is pressed straight
// from the field, and wherever on it, that one press has to apply the threshold and click the button.
import assert from "node:assert/strict";
import { withPage } from "./chromium.mjs";
import { dropAndSweep, pickThreshold } from "./playing.mjs";

// The odds are 3.3%. Each change is from a text that was entered to one that's only typed.
const record = "DLLLLWWWWW";
const screens = [
  { isSwept: false, changes: [["five", "15"]] },
  { isSwept: true, changes: [["3", "15"], ["15", "0.01"]] },
];

// Runs in the browser. Each click's button is noted, wherever the click then leads.
function watchClicks() {
  window.nameOf = button => button?.ariaLabel ?? button?.textContent;
  addEventListener("click", event => (window.clicked = nameOf(event.target.closest("button"))), true);
}

// Runs in the browser. It scrolls a button to the middle of the window, and gives a point on it.
async function aimAt(name, edge) {
  const button = [...document.querySelectorAll("button")].find(button => nameOf(button) === name);
  button.scrollIntoView({ block: "center" });
  for (const _ of [1, 2]) await new Promise(requestAnimationFrame);
  window.clicked = undefined;
  const box = button.getBoundingClientRect();
  return { x: box.x + box.width / 2, y: edge === "top" ? box.top + 2 : box.bottom - 2 };
}

async function pressAt(page, point, isTouch) {
  if (isTouch) {
    await page.command("Input.dispatchTouchEvent", { type: "touchStart", touchPoints: [point] });
    await page.command("Input.dispatchTouchEvent", { type: "touchEnd", touchPoints: [] });
  } else {
    for (const type of ["mousePressed", "mouseReleased"]) {
      await page.command("Input.dispatchMouseEvent", { type, ...point, button: "left", clickCount: 1 });
    }
  }

  await page.run(async () => { for (const _ of [1, 2]) await new Promise(requestAnimationFrame); });
}

async function showScreen(page, isSwept) {
  if (await page.run(() => !document.querySelector("#record"))) await page.click("Edit record");
  await page.type("#record", record);
  await pickThreshold(page, "usual");
  if (isSwept) await dropAndSweep(page);
  await pickThreshold(page, "another");
}

const misses = [];
for (const [width, isTouch] of [[320, true], [390, true], [700, false], [1280, false]]) {
  await withPage(async page => {
    await page.reduceMotion();
    await page.resize(width, 800, isTouch);
    await page.run(watchClicks);
    for (const { isSwept, changes } of screens) {
      await showScreen(page, isSwept);
      const names = await page.run(() => Array.from(document.querySelectorAll("button:enabled"), nameOf));
      for (const name of names) for (const edge of ["top", "bottom"]) for (const [entered, typed] of changes) {
        await page.type("#own-threshold", entered);
        await page.press("Enter");
        await page.type("#own-threshold", typed);
        await pressAt(page, await page.run(aimAt, name, edge), isTouch);

        const [clicked, advice] = await page.run(() => [clicked, document.querySelector("#threshold-advice")?.textContent]);
        const isApplied = advice?.startsWith(`${typed}%`) ?? true; // The guessing screen doesn't say.
        if (clicked !== name || !isApplied) misses.push(`the ${edge} of ${name} at ${width}, from ${entered} to ${typed}`);
        if (!isSwept || name === "Edit record") await showScreen(page, isSwept);
      }
    }
  });
}

assert.deepEqual(misses, []);
