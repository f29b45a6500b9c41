#!/usr/bin/env node
// If the browser won't copy a link, the page shows all of it, for as long as it takes to copy by hand.
import assert from "node:assert/strict";
import { setTimeout as sleep } from "node:timers/promises";
import { withPage } from "./chromium.mjs";

// Runs in the browser.
function refuseCopying() {
  navigator.clipboard.writeText = () => Promise.reject(new DOMException("Denied", "NotAllowedError"));
}

await withPage(async page => {
  const link = `${page.address}#LDLW&draws=skipped`;
  await page.visit("about:blank");
  await page.visit(link);
  await page.run(refuseCopying);

  // A message that's on its way out has to be allowed to go.
  await page.command("Animation.setPlaybackRate", { playbackRate: 1 });
  await page.click("Copy link");
  await page.run(async () => { await shown(() => document.querySelector(".toast")); });

  const message = `This browser wouldn't copy the link, which is ${link}`;

  // The message's close button is on a line of its own.
  const readMessage = () => page.run(() => document.querySelector(".toast")?.innerText.split("\n")[0]);
  assert.equal(await readMessage(), message);
  await sleep(10_000);
  assert.equal(await readMessage(), message, "the message has gone after ten seconds");
});
