#!/usr/bin/env node
// High-contrast mode forces its own colors on the page, and drops backgrounds and shadows. The mound
// still has to show, so this looks at the pixels.
import assert from "node:assert/strict";
import { withPage } from "./chromium.mjs";
import { dropAndSweep, football } from "./playing.mjs";

const height = 800;

// This is the least contrast that WCAG allows for a graphic.
const leastContrast = 3;

function contrast(...colors) {
  const linear = byte => (byte <= 10 ? byte / 3295 : ((byte / 255 + 0.055) / 1.055) ** 2.4);
  const lights = colors.map(([r, g, b]) => 0.2126 * linear(r) + 0.7152 * linear(g) + 0.0722 * linear(b));
  return (Math.max(...lights) + 0.05) / (Math.min(...lights) + 0.05);
}

// Runs in the browser. It turns a PNG into four bytes for each pixel, and both are in base 64.
async function decode(png) {
  const picture = await createImageBitmap(new Blob([Uint8Array.fromBase64(png)]));
  const pen = new OffscreenCanvas(picture.width, picture.height).getContext("2d");
  pen.drawImage(picture, 0, 0);
  return new Uint8Array(pen.getImageData(0, 0, picture.width, picture.height).data.buffer).toBase64();
}

// Gives a function from a point to its color, as the window is now.
async function photograph(page, width) {
  const { data } = await page.command("Page.captureScreenshot", { optimizeForSpeed: true });
  const bytes = Buffer.from(await page.run(decode, data), "base64");
  return (x, y) => {
    const at = 4 * (Math.floor(y) * width + Math.floor(x));
    return [...bytes.subarray(at, at + 3)];
  };
}

const setColors = (page, forced, scheme) => page.command("Emulation.setEmulatedMedia", {
  features: [
    { name: "forced-colors", value: forced },
    { name: "prefers-color-scheme", value: scheme },
    { name: "prefers-reduced-motion", value: "reduce" },
  ],
});

// The tables are hidden, since they stand in front of the bars wherever the shuffles put them.
async function showMound(page, record, width) {
  await page.resize(width, height);
  await setColors(page, "none", "light");
  await page.reload();
  await page.type("#record", record);
  await dropAndSweep(page);
  await page.run(() => document.querySelectorAll(".place").forEach(place => (place.style.visibility = "hidden")));
}

// Runs in the browser.
const boxesOf = selector =>
  Array.from(document.querySelectorAll(selector), element => element.getBoundingClientRect().toJSON());

await withPage(async page => {
  for (const width of [390, 1280]) {
    await showMound(page, football, width);
    for (const scheme of ["light", "dark"]) {
      await setColors(page, "active", scheme);
      const bars = await page.run(boxesOf, ".bar");
      const colorAt = await photograph(page, width);
      const expectSeen = (what, colors) => assert(
        colors.some(color => contrast(color, colorAt(1, 1)) >= leastContrast),
        `${what} doesn't show in ${scheme} at ${width} pixels`,
      );

      const fills = bars.slice(0, 5).map(bar => colorAt(bar.x + bar.width / 2, bar.y + bar.height / 2));
      fills.forEach((fill, at) => expectSeen(`column ${at + 1}'s bar`, [fill]));
      assert(Math.hypot(...fills[0].map((part, at) => part - fills[1][at])) > 100, "columns 1 and 2 look alike");
      for (const bar of bars) expectSeen("the ground", [colorAt(bar.x + bar.width / 2, bar.bottom + 1)]);
      for (const above of [30, 80, 130]) {
        expectSeen("the line at column 5", [-1, 0].map(by => colorAt(bars[4].x + by, bars[4].bottom - above)));
      }
    }
  }
});

// Runs in the browser. It marks whatever is drawn with a background or a shadow, and has no words of
// its own to be seen by. A backdrop means nothing, so it may go.
function markDrawnParts() {
  const backdrops = ".room, .bill, .odds-table, .odds-table *, button, select, svg";
  const parts = [...document.querySelectorAll(`main :not(${backdrops})`)].filter(element => {
    const { backgroundColor, backgroundImage, boxShadow } = getComputedStyle(element);
    const isDrawn = backgroundColor !== "rgba(0, 0, 0, 0)" || backgroundImage !== "none" || boxShadow !== "none";
    const hasWords = [...element.childNodes].some(node => node instanceof Text && node.data.trim());
    return isDrawn && !hasWords && element.offsetHeight > 1;
  });
  parts.forEach(part => (part.dataset.drawn = ""));
  return parts.map(part => part.className || part.localName);
}

// Runs in the browser. It hides or shows one part, but not what's inside it.
function setVisibility(at, visibility) {
  const part = document.querySelectorAll("[data-drawn]")[at];
  for (const child of part.children) child.style.visibility = "visible";
  part.style.visibility = visibility;
}

// Whether the whole picture has a pixel that stands out from the background, and that the other lacks.
function hasMoreInk(whole, other, width) {
  for (let y = 0; y < height; y += 1) {
    for (let x = 0; x < width; x += 1) {
      const [color, without] = [whole(x, y), other(x, y)];
      if (color.some((part, at) => part !== without[at]) && contrast(color, whole(1, 1)) >= leastContrast) return true;
    }
  }

  return false;
}

// Whatever is drawn in ordinary colors is drawn in forced ones too, so that hiding it takes
// something away. These mounds have one column, two rows of figures, and an unusual streak.
await withPage(async page => {
  for (const [record, width] of [["L", 390], ["WLL".repeat(12), 320], ["LLLLLWWWWW", 1280]]) {
    await showMound(page, record, width);
    const parts = await page.run(markDrawnParts);
    assert(parts.includes("bar"), "the bars aren't among the drawn parts");

    const unseen = [];
    for (const scheme of ["light", "dark"]) {
      await setColors(page, "active", scheme);
      const whole = await photograph(page, width);
      for (const [at, name] of parts.entries()) {
        await page.run(setVisibility, at, "hidden");
        if (!hasMoreInk(whole, await photograph(page, width), width)) unseen.push(`${name} in ${scheme}`);
        await page.run(setVisibility, at, "visible");
      }
    }

    assert.deepEqual(unseen, [], `these don't show for ${record}: ${unseen.join(", ")}`);
  }
});
