#!/usr/bin/env node
// Before the guess, nothing but the order of its toast sets the player's table apart. So with that
// left out, the whole page has to be just the same, whichever of the twelve tables is theirs.
import assert from "node:assert/strict";
import { withToastDropped } from "./playing.mjs";

const record = "WLDWLW";

// The chance that some seat never comes up in this many fair deals is about 1 in 10^14.
const mostDeals = 400;

// Runs in the browser. It gives each element's markup, focus, computed styles and animations.
function describePage() {
  const withoutSides = markup =>
    markup.replace(/#(butter-up|butter-down|on-edge)/, "#side").replace(/ [WDL](?=[ "])/g, " ?");
  const styleOf = (element, pseudo) => {
    const style = getComputedStyle(element, pseudo);
    if (pseudo && style.content === "none") return "";
    return Array.from(style, name => `${name}: ${style.getPropertyValue(name)}`).join("\n");
  };

  return Array.from(document.querySelectorAll("main, main *"), element => ({
    tag: withoutSides(element.cloneNode().outerHTML),
    text: element.textContent,
    hasFocus: element === document.activeElement,
    styles: [null, "::before", "::after"].map(pseudo => styleOf(element, pseudo)),
    animations: element.getAnimations().map(({ effect }) => [effect.getTiming(), effect.getKeyframes()]),
  }));
}

// Runs in the browser.
function seatsShowing(record) {
  const labels = Array.from(document.querySelectorAll(".place"), place => place.ariaLabel);
  return [...labels.keys()].filter(seat => labels[seat].replaceAll(" ", "").endsWith(record));
}

// Runs in the browser. The highlight is allowed to finish, so that any fading of it would be seen.
function findOwnSeat() {
  document.getAnimations().forEach(animation => animation.finish());
  return [...document.querySelectorAll(".place")].findIndex(place => place.matches(".own"));
}

await withToastDropped(record, async page => {
  const first = await page.run(describePage);
  const slices = first.filter(element => element.tag.includes("#side"));
  assert.equal(slices.length, 12 * record.length + 1); // The masthead has one too.

  const seatsLeft = new Set(Array(12).keys());
  for (let deal = 0; seatsLeft.size > 0; deal += 1) {
    assert(deal < mostDeals, `the player never gets the seats ${[...seatsLeft]}`);

    // Describing the page is slow, so it's left out when the player can't be in a new seat.
    const candidates = await page.run(seatsShowing, record);
    if (candidates.some(seat => seatsLeft.has(seat))) {
      const elements = await page.run(describePage);
      assert.equal(elements.length, first.length);
      elements.forEach((element, at) => assert.deepEqual(element, first[at]));
    }

    await page.click("I can't tell");
    const ownSeat = await page.run(findOwnSeat);
    assert(candidates.includes(ownSeat), "the player's table doesn't have their record");
    seatsLeft.delete(ownSeat);
    await page.click("Guess again");
  }
});
