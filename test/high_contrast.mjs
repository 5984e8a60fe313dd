#!/usr/bin/env node
// With forced colors, light and dark, what the page marks can be seen in its pixels.
import assert from "node:assert/strict";
import test from "node:test";
import { withBrowser } from "./lib/chromium.mjs";

// Two pictures look different if a short line's worth of pixels differ by over a third of the way
// from black to white.
function differ(first, second) {
  return first.filter((shade, at) => Math.abs(shade - second[at]) > 96).length >= 40;
}

// The classes of those matches that look no different from what's behind them.
async function unseenAmong(browser, selector) {
  const setVisibility = value => browser.run((selector, value) => [...document.querySelectorAll(selector)].map(element => {
    element.style.visibility = value;
    return element.classList.value;
  }), selector, value);
  const shown = await browser.look(selector);
  assert(shown.length > 0);
  await setVisibility("hidden");
  const hidden = await browser.look(selector);
  return (await setVisibility("")).filter((_, at) => !differ(shown[at], hidden[at]));
}

// The sizes that look different once he has been called by that button, and has finished.
async function sizesMarkedBy(browser, button, stamp) {
  const before = await browser.look(".clipboard li");
  await browser.click(button);
  await browser.waitFor(".stamp", stamp);
  const after = await browser.look(".clipboard li");
  return (await browser.texts(".clipboard li")).filter((_, at) => differ(before[at], after[at]));
}

function inBothThemes(title, check) {
  for (const theme of ["light", "dark"]) {
    test(`${title} (${theme})`, { timeout: 120_000 }, () => withBrowser(async browser => {
      const settings = { "forced-colors": "active", "prefers-color-scheme": theme, "prefers-reduced-motion": "reduce" };
      await browser.send("Emulation.setEmulatedMedia", {
        features: Object.entries(settings).map(([name, value]) => ({ name, value })),
      });
      await check(browser);
    }));
  }
}

inBothThemes("the dry run's four gaps show, and so do the sizes that he marks", async browser => {
  await browser.open();
  assert.deepEqual(await sizesMarkedBy(browser, "6×6", "Score 3"), ["1×1", "2×1", "1×2", "3×1", "6×6"]);

  await browser.open("?tiles=bbbb");
  assert.deepEqual(await browser.texts(".gap"), ["?", "?", "?", "?"]);
  assert.deepEqual(await unseenAmong(browser, ".gap"), []);
  assert.equal((await sizesMarkedBy(browser, "Call the inspector", "No block")).length, 36);
});

// The marks are read from the key, so a new one is tried too. The figures are taken out of each
// picture, since a bolder type alone is too little to go by.
inBothThemes("no two marks look alike, in the key or on the clipboard", async browser => {
  await browser.open();
  await browser.click("Rules and hints");
  const marks = await browser.run(() => [...document.querySelectorAll(".mark-key dt")].map(entry => entry.className));
  assert(marks.length >= 5);

  await browser.run(() => document.querySelectorAll(".mark-key dt").forEach(entry => (entry.textContent = "\u00a0")));
  const pictures = { key: await browser.look(".mark-key dt"), clipboard: [] };

  await browser.click("Close");
  await browser.run(() => void (document.querySelector(".clipboard button").textContent = ""));
  for (const mark of marks) {
    await browser.run(mark => void (document.querySelector(".clipboard li").className = mark), mark);
    pictures.clipboard.push(...(await browser.look(".clipboard li:first-child")));
  }

  const alike = Object.entries(pictures).flatMap(([place, looks]) =>
    marks.flatMap((mark, at) =>
      marks.slice(0, at).filter((_, other) => !differ(looks[at], looks[other])).map(other => `${place}: ${other} and ${mark}`)));
  assert.deepEqual(alike, []);
});

// The mortar is a background too, so whatever was drawn to show against it has to show without it.
inBothThemes("everything that's drawn on the bare floor shows", async browser => {
  const shapes = ":is(text, rect, path, circle)";
  await browser.open("?tiles=bbbb");
  assert.deepEqual(await unseenAmong(browser, `.dry-run > ${shapes}`), []);

  // His attempt is gone in a moment, so this keeps a still copy of it.
  await browser.run(async () => {
    document.querySelector("#size-2-2").click();
    while (!document.querySelector(".attempt")) await new Promise(requestAnimationFrame);
    const floor = document.querySelector(".floor");
    floor.after(floor.cloneNode(true));
    floor.style.display = "none";
  });
  await browser.waitFor(".stamp", "No block");
  assert.deepEqual(await unseenAmong(browser, `.attempt > ${shapes}`), []);
});
