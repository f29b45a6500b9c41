#!/usr/bin/env node
// One tab can hold several visits to the page. Whichever of them Back or Forward returns to, it has
// the tab's latest texts, threshold and choice for draws.
import assert from "node:assert/strict";
import { withPage } from "./chromium.mjs";

const football = "WWDWLWWDWLWWLDLLDDLDLDWWLWDWWLWWDWLWWW";
const blank = { text: "", earlier: [], threshold: "usual", drawRule: null };

// Runs in the browser. It gives what the first screen holds, or else the other screen's headline.
async function readScreen() {
  const find = selector => document.querySelector(selector);
  await shown(() => find("h2"));
  if (!find("#record")) return find("h2").textContent;
  return {
    text: find("#record").value,
    earlier: Array.from(document.querySelectorAll(".excerpt"), excerpt => excerpt.textContent),
    threshold: find("#threshold-advice")?.textContent ?? find(".threshold select").value,
    drawRule: find(".draw-rule select")?.value ?? null,
  };
}

const expectScreen = async (page, expected, why) =>
  assert.deepEqual({ why, screen: await page.run(readScreen) }, { why, screen: expected });

async function visitAgain(page, fragment = "") {
  await page.visit("data:text/html,Another site");
  await page.visit(page.address + fragment);
}

async function enterThreshold(page, text) {
  await page.choose(".threshold select", "another");
  await page.type("#own-threshold", text);
  await page.press("Enter");
}

async function sweep(page) {
  for (const button of ["Drop the toast", "I can't tell", "Sweep into a mound"]) await page.click(button);
}

for (const next of ["reload", "link"]) {
  await withPage(async page => {
    await visitAgain(page);
    await page.type("#record", "won, lost, lost, won");
    await page.click("Clear");
    await page.type("#record", "WLLLWLW");
    await enterThreshold(page, "0.25");
    await page.go(-2);
    const threshold = "0.25% (1 in 400) is in use.";
    const latest = { ...blank, text: "WLLLWLW", earlier: ["won, lost, lost, won"], threshold };
    await expectScreen(page, latest, "after Back");

    if (next === "reload") {
      await page.reload();
      await expectScreen(page, latest, "after a reload");
    } else {
      await page.command("Page.navigate", { url: `${page.address}#LDLW` });
      await page.click("Edit record");
      const earlier = ["WLLLWLW", "won, lost, lost, won"];
      await expectScreen(page, { text: "LDLW", earlier, threshold, drawRule: "ends" }, "after a link");
    }
  });
}

// A mound stays for as long as no other visit has changed anything.
await withPage(async page => {
  await page.click("A month of ranked");
  await sweep(page);
  await visitAgain(page);
  await page.go(-2);
  await expectScreen(page, "No sign of a curse. Losing 7 in a row is ordinary.", "with no change");

  await page.go(2);
  await page.click("A football season");
  await page.choose(".draw-rule select", "adds");
  for (const steps of [-2, 2]) {
    await page.go(steps);
    await expectScreen(page, { ...blank, text: football, drawRule: "adds" }, `after going ${steps}`);
  }
});
