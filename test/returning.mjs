#!/usr/bin/env node
// One tab can hold several visits to the page. Whichever of them Back or Forward returns to, it has
// the tab's latest texts, threshold and choice for draws.
import assert from "node:assert/strict";
import { withPage } from "./chromium.mjs";
import { dropAndSweep, football, pickThreshold } from "./playing.mjs";

const blank = { text: "", earlier: [], threshold: "usual", drawRule: null };

// Runs in the browser. It gives what the first screen holds, or else the other screen's headline.
async function readScreen() {
  const find = selector => document.querySelector(selector);
  await shown(() => find("h2"));
  if (!find("#record")) return find("h2").textContent;
  return {
    text: find("#record").value,
    earlier: Array.from(document.querySelectorAll(".excerpt"), excerpt => excerpt.textContent),
    threshold: find("#threshold-advice")?.textContent ?? find(".threshold select").value,
    drawRule: find(".draw-rule select")?.value ?? null,
  };
}

const expectScreen = async (page, expected, why) =>
  assert.deepEqual({ why, screen: await page.run(readScreen) }, { why, screen: expected });

const leave = page => page.visit("data:text/html,Another site");

async function visitAgain(page) {
  await leave(page);
  await page.visit(page.address);
}

async function enterThreshold(page, text) {
  await pickThreshold(page, "another");
  await page.type("#own-threshold", text);
  await page.press("Enter");
}

for (const next of ["reload", "link"]) {
  await withPage(async page => {
    await visitAgain(page);
    await page.type("#record", "won, lost, lost, won");
    await page.click("Clear");
    await page.type("#record", "WLLLWLW");
    await enterThreshold(page, "0.25");
    await page.go(-2);
    const threshold = "0.25% (1 in 400) is in use.";
    const latest = { ...blank, text: "WLLLWLW", earlier: ["won, lost, lost, won"], threshold };
    await expectScreen(page, latest, "after Back");

    if (next === "reload") {
      await page.reload();
      await expectScreen(page, latest, "after a reload");
    } else {
      await page.command("Page.navigate", { url: `${page.address}#LDLW` });
      await page.click("Edit record");
      const earlier = ["WLLLWLW", "won, lost, lost, won"];
      await expectScreen(page, { text: "LDLW", earlier, threshold, drawRule: "ends" }, "after a link");
    }
  });
}

// A mound stays for as long as no other visit in its own tab has changed anything.
await withPage(async page => {
  await page.click("A month of ranked");
  await dropAndSweep(page);
  await visitAgain(page);

  const otherTab = await page.openTab();
  await visitAgain(otherTab);
  await otherTab.type("#record", "WL");
  await page.command("Page.bringToFront");
  await page.go(-2);
  await expectScreen(page, "No sign of a curse. Losing 7 in a row is ordinary.", "with no change");

  await page.go(2);
  await page.click("A football season");
  await page.choose(".draw-rule select", "adds");
  for (const steps of [-2, 2]) {
    await page.go(steps);
    await expectScreen(page, { ...blank, text: football, drawRule: "adds" }, `after going ${steps}`);
  }
});

// A second visit may come at once, and make its change as it opens.
await withPage(async page => {
  await page.type("#record", "won");
  assert(await page.run(() => sessionStorage.channel), "the channel isn't named until the visit is left");
  await leave(page);
  await page.visit(`${page.address}#LDLW&draws=adds`);
  await page.go(-2);
  await expectScreen(page, { ...blank, text: "LDLW", earlier: ["won"], drawRule: "adds" }, "after a link");
});

// A browser may keep a visit despite the message, and show it what was saved meanwhile.
await withPage(async page => {
  await page.type("#record", "WDL");
  const latest = { ...blank, text: "WDL", drawRule: "ends" };
  for (const change of [{ text: "LLD" }, { earlier: ["won"] }, { threshold: "strict" }, { drawRule: "adds" }]) {
    await dropAndSweep(page);
    const { drawRule, ...rest } = Object.assign(latest, change);
    await page.run(saved => (sessionStorage.entry = JSON.stringify(saved)), { ...rest, draw_rule: drawRule });
    await leave(page);
    await page.go(-1);
    await expectScreen(page, latest, change);
  }

  await page.reload();
  await expectScreen(page, latest, "after a reload");
});

// A text that couldn't be saved isn't traded for an older one that was.
await withPage(async page => {
  await page.type("#record", "WL");
  await page.run(() => {
    Storage.prototype.setItem = () => { throw new DOMException("Full", "QuotaExceededError"); };
  });
  await page.type("#record", "WLL");
  await leave(page);
  await page.go(-1);
  await expectScreen(page, { ...blank, text: "WLL" }, "with storage full");
});

// Every way to change what the tab keeps. Each makes its change on the page, and in a plain model.
const changes = {
  async type(page, kept, round) {
    kept.text = "D" + "WL".repeat(round);
    await page.type("#record", kept.text);
  },
  async clear(page, kept, round) {
    kept.earlier.unshift(kept.text);
    await page.click("Clear");
    await changes.type(page, kept, round);
  },
  async forget(page, kept, round) {
    if (kept.earlier.length === 0) return changes.clear(page, kept, round);
    kept.earlier = [];
    await page.click("Forget these");
  },
  async pickThreshold(page, kept) {
    kept.threshold = kept.threshold === "strict" ? "lenient" : "strict";
    await pickThreshold(page, kept.threshold);
  },
  async typeThreshold(page, kept, round) {
    kept.threshold = `${(300 + round) / 100}% is in use.`;
    await enterThreshold(page, kept.threshold.split("%")[0]);
  },
  async chooseDrawRule(page, kept) {
    kept.drawRule = kept.drawRule === "adds" ? "skipped" : "adds";
    await page.choose(".draw-rule select", kept.drawRule);
  },
};

// Wanders among three visits, and changes something in each that it comes to. It often leaves one
// on its mound, where nothing but the first screen will do once another has made a change.
async function wander(page) {
  let seed = 26;
  const below = count => (seed = (seed * 48271) % 2147483647) % count;

  const kept = { ...structuredClone(blank), drawRule: "ends" };
  await changes.type(page, kept, 0);
  for (const _ of [1, 2]) await visitAgain(page);

  let visit = 2;
  const story = [];
  const names = Object.keys(changes);
  for (let round = 1; round <= 3 * names.length; round += 1) {
    const name = names[round % names.length];
    await changes[name](page, kept, round);
    if (below(3) === 0) await dropAndSweep(page);

    const next = (visit + 1 + below(2)) % 3;
    story.push(`${name} in visit ${visit}, go to visit ${next}`);
    await page.go(2 * (next - visit));
    await expectScreen(page, kept, story);
    visit = next;
  }

  await page.reload();
  await expectScreen(page, kept, "after a reload");
}

// A visit that the browser hasn't kept is loaded again, and has its old form offered back to it.
await withPage(wander);
await withPage(wander, ["--disable-features=BackForwardCache"]);
