// Records and steps that the scripts share.
import { withPage } from "./chromium.mjs";

// This is the example "A football season".
export const football = "WWDWLWWDWLWWLDLLDDLDLDWWLWDWWLWWDWLWWW";

export const withToastDropped = (record, steps) => withPage(async page => {
  await page.type("#record", record);
  await page.click("Drop the toast");
  await steps(page);
});

export async function dropAndSweep(page) {
  await page.click("Drop the toast");
  await giveUpAndSweep(page);
}

export async function giveUpAndSweep(page) {
  for (const button of ["I can't tell", "Sweep into a mound"]) await page.click(button);
}

export const pickThreshold = (page, value) => page.choose(".threshold select", value);
