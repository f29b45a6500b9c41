#!/usr/bin/env node
// The toast falls: each slice is unseen at first, appears in the air, and comes down on its cloth.
// Then the tables are swept into the mound.
import assert from "node:assert/strict";
import { giveUpAndSweep, withToastDropped } from "./playing.mjs";

// Runs in the browser. It winds every slice's animation to a few moments, and measures it at each.
function filmSlices() {
  const slices = [...document.querySelectorAll(".place .slice")];
  const animations = document.querySelector(".room").getAnimations({ subtree: true });
  const timings = animations.map(animation => animation.effect.getComputedTiming());
  const box = element => element.getBoundingClientRect().toJSON();
  const boxesAt = moment => {
    animations.forEach((animation, at) => (animation.currentTime = moment(timings[at])));
    return slices.map(box);
  };

  const waiting = boxesAt(() => 0);
  const high = boxesAt(({ delay, duration }) => delay + duration * 0.25);
  const low = boxesAt(({ delay, duration }) => delay + duration * 0.6);
  const landed = boxesAt(({ endTime }) => endTime);
  return {
    lengthMs: Math.max(0, ...timings.map(timing => timing.endTime)),
    slices: slices.map((slice, at) => ({
      waiting: waiting[at],
      high: high[at],
      low: low[at],
      landed: landed[at],
      cloth: box(slice.closest(".place").querySelector(".cloth")),
    })),
  };
}

const middle = box => (box.top + box.bottom) / 2;

const isInside = (inner, outer) =>
  outer.left <= inner.left && inner.right <= outer.right &&
  outer.top <= inner.top && inner.bottom <= outer.bottom;

async function expectFall(page, record) {
  const { lengthMs, slices } = await page.run(filmSlices);
  assert.equal(slices.length, 12 * record.length);
  assert(500 <= lengthMs && lengthMs <= 3500, `the shower takes ${lengthMs} ms`);
  for (const { waiting, high, low, landed, cloth } of slices) {
    assert.equal(waiting.width, 0, "a slice shows before its turn");
    assert(high.width > 0 && landed.width > 0, "a slice has no size");
    assert(middle(landed) - middle(high) > cloth.height / 50, "a slice isn't in the air");
    assert(middle(high) < middle(low) && middle(low) < middle(landed), "a slice doesn't come down");
    assert(isInside(landed, cloth), "a slice misses its cloth");
  }
}

for (const record of ["L", "WLLWLLLW", "WDDL", "WWLL".repeat(50)]) {
  await withToastDropped(record, page => expectFall(page, record));
}

// New shuffles fall too, unless the player has asked for less motion.
await withToastDropped("WLLW", async page => {
  await expectFall(page, "WLLW");
  for (const button of ["I can't tell", "Guess again"]) await page.click(button);
  await expectFall(page, "WLLW");

  await page.reduceMotion();
  for (const button of ["I can't tell", "Guess again"]) await page.click(button);
  const { lengthMs, slices } = await page.run(filmSlices);
  assert.equal(lengthMs, 0, "the toast moves despite reduced motion");
  assert(slices.every(({ waiting, cloth }) => waiting.width > 0 && isInside(waiting, cloth)));
});

// Runs in the browser. It gives where each table is as the sweep starts, and as it ends.
function filmTables() {
  const places = () =>
    Array.from(document.querySelectorAll(".place"), place => getComputedStyle(place).translate);
  const start = places();
  document.getAnimations().forEach(animation => animation.finish());
  return { start, end: places() };
}

// The tables set off from where they stood, and don't just turn up in the mound.
await withToastDropped("WLLW", async page => {
  await page.click("I can't tell");
  const inRows = (await page.run(filmTables)).end;
  await page.click("Sweep into a mound");
  const { start, end } = await page.run(filmTables);
  assert.deepEqual(start, inRows);
  assert.equal(end.filter((place, seat) => place !== start[seat]).length, 12);
});

// Runs in the browser. It makes a choice for draws, and counts the slices that then start to fall.
async function chooseDrawRule(rule) {
  const select = document.querySelector(".draw-rule select");
  select.value = rule;
  for (const type of ["input", "change"]) select.dispatchEvent(new Event(type, { bubbles: true }));
  await new Promise(requestAnimationFrame);
  return [...document.querySelectorAll(".falling")].flatMap(slice => slice.getAnimations()).length;
}

// A new choice moves the tables from where they stood, and their toast doesn't fall again.
await withToastDropped("DDDLLL", async page => {
  await giveUpAndSweep(page);
  const underEnds = (await page.run(filmTables)).end;
  assert.equal(await page.run(chooseDrawRule, "adds"), 0);
  const { start, end } = await page.run(filmTables);
  assert.deepEqual(start, underEnds);
  assert.notDeepEqual(end, underEnds);
  await page.run(chooseDrawRule, "ends");
  assert.deepEqual((await page.run(filmTables)).end, underEnds);
});
