#!/usr/bin/env node
// With forced colors, light and dark, what the page marks can be seen in its pixels.
import assert from "node:assert/strict";
import test from "node:test";
import { withBrowser } from "./lib/chromium.mjs";

// Two pictures look different if a short line's worth of pixels differ by over a third of the way
// from black to white.
function differ(first, second) {
  return first.filter((shade, at) => Math.abs(shade - second[at]) > 96).length >= 40;
}

// Whether the element looks any different from what's behind it.
async function shows(browser, selector, at) {
  const setVisibility = value =>
    browser.run((selector, at, value) => void (document.querySelectorAll(selector)[at].style.visibility = value), selector, at, value);
  const shown = await browser.look(selector, at);
  await setVisibility("hidden");
  const hidden = await browser.look(selector, at);
  await setVisibility("");
  return differ(shown, hidden);
}

async function lookAtSizes(browser) {
  const pictures = [];
  for (let at = 0; at < 36; at++) pictures.push(await browser.look(".clipboard li", at));
  return pictures;
}

// The sizes that look different once he has been called by that button, and has finished.
async function sizesMarkedBy(browser, button, stamp) {
  const before = await lookAtSizes(browser);
  await browser.click(button);
  await browser.waitFor(".stamp", stamp);
  const after = await lookAtSizes(browser);
  return (await browser.texts(".clipboard li")).filter((_, at) => differ(before[at], after[at]));
}

function inBothThemes(title, check) {
  for (const theme of ["light", "dark"]) {
    test(`${title} (${theme})`, { timeout: 120_000 }, () => withBrowser(async browser => {
      const settings = { "forced-colors": "active", "prefers-color-scheme": theme, "prefers-reduced-motion": "reduce" };
      await browser.send("Emulation.setEmulatedMedia", {
        features: Object.entries(settings).map(([name, value]) => ({ name, value })),
      });
      await check(browser);
    }));
  }
}

inBothThemes("the dry run's four gaps show, and so do the sizes that he marks", async browser => {
  await browser.open();
  assert.deepEqual(await sizesMarkedBy(browser, "6×6", "Score 3"), ["1×1", "2×1", "1×2", "3×1", "6×6"]);

  await browser.open("?tiles=bbbb");
  assert.deepEqual(await browser.texts(".gap"), ["?", "?", "?", "?"]);
  for (let at = 0; at < 4; at++) assert(await shows(browser, ".gap", at), "a ? can't be seen");
  assert.equal((await sizesMarkedBy(browser, "Call the inspector", "No block")).length, 36);
});
