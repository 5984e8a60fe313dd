#!/usr/bin/env node
// With forced colors, light and dark, what the page marks can be seen in its pixels.
import assert from "node:assert/strict";
import test from "node:test";
import { withBrowser } from "./lib/chromium.mjs";

// Two pictures look different if a short line's worth of pixels differ by over a third of the way
// from black to white.
function differ(first, second) {
  return first.filter((shade, at) => Math.abs(shade - second[at]) > 96).length >= 40;
}

// Whether the element looks any different from what's behind it.
async function shows(browser, selector, at) {
  const setVisibility = value =>
    browser.run((selector, at, value) => void (document.querySelectorAll(selector)[at].style.visibility = value), selector, at, value);
  const shown = await browser.look(selector, at);
  await setVisibility("hidden");
  const hidden = await browser.look(selector, at);
  await setVisibility("");
  return differ(shown, hidden);
}

async function lookAtSizes(browser) {
  const pictures = [];
  for (let at = 0; at < 36; at++) pictures.push(await browser.look(".clipboard li", at));
  return pictures;
}

// The sizes that look different once he has been called by that button, and has finished.
async function sizesMarkedBy(browser, button, stamp) {
  const before = await lookAtSizes(browser);
  await browser.click(button);
  await browser.waitFor(".stamp", stamp);
  const after = await lookAtSizes(browser);
  return (await browser.texts(".clipboard li")).filter((_, at) => differ(before[at], after[at]));
}

function inBothThemes(title, check) {
  for (const theme of ["light", "dark"]) {
    test(`${title} (${theme})`, { timeout: 120_000 }, () => withBrowser(async browser => {
      const settings = { "forced-colors": "active", "prefers-color-scheme": theme, "prefers-reduced-motion": "reduce" };
      await browser.send("Emulation.setEmulatedMedia", {
        features: Object.entries(settings).map(([name, value]) => ({ name, value })),
      });
      await check(browser);
    }));
  }
}

inBothThemes("the dry run's four gaps show, and so do the sizes that he marks", async browser => {
  await browser.open();
  assert.deepEqual(await sizesMarkedBy(browser, "6×6", "Score 3"), ["1×1", "2×1", "1×2", "3×1", "6×6"]);

  await browser.open("?tiles=bbbb");
  assert.deepEqual(await browser.texts(".gap"), ["?", "?", "?", "?"]);
  for (let at = 0; at < 4; at++) assert(await shows(browser, ".gap", at), "a ? can't be seen");
  assert.equal((await sizesMarkedBy(browser, "Call the inspector", "No block")).length, 36);
});

// The marks are read from the key, so a new one is tried too. The figures are taken out of each
// picture, since a bolder type alone is too little to go by.
inBothThemes("no two marks look alike, in the key or on the clipboard", async browser => {
  await browser.open();
  await browser.click("Rules and hints");
  const marks = await browser.run(() => [...document.querySelectorAll(".mark-key dt")].map(entry => entry.className));
  assert(marks.length >= 5);

  const pictures = { key: [], clipboard: [] };
  await browser.run(() => document.querySelectorAll(".mark-key dt").forEach(entry => (entry.textContent = "\u00a0")));
  for (const at of marks.keys()) pictures.key.push(await browser.look(".mark-key dt", at));

  await browser.click("Close");
  await browser.run(() => void (document.querySelector(".clipboard button").textContent = ""));
  for (const mark of marks) {
    await browser.run(mark => void (document.querySelector(".clipboard li").className = mark), mark);
    pictures.clipboard.push(await browser.look(".clipboard li"));
  }

  const alike = Object.entries(pictures).flatMap(([place, looks]) =>
    marks.flatMap((mark, at) =>
      marks.slice(0, at).filter((_, other) => !differ(looks[at], looks[other])).map(other => `${place}: ${other} and ${mark}`)));
  assert.deepEqual(alike, []);
});

// The mortar is a background too, so whatever was drawn to show against it has to show without it.
inBothThemes("everything that's drawn on the bare floor shows", async browser => {
  const unseen = [];
  async function tryAllIn(drawing) {
    const parts = `${drawing} > :is(text, rect, path, circle)`;
    const names = await browser.run(parts => [...document.querySelectorAll(parts)].map(part => part.classList.value), parts);
    assert(names.length > 0);
    for (const [at, name] of names.entries()) {
      if (!(await shows(browser, parts, at))) unseen.push(name);
    }
  }

  await browser.open("?tiles=bbbb");
  await tryAllIn(".dry-run");

  // His attempt is gone in a moment, so this keeps a still copy of it.
  await browser.run(async () => {
    document.querySelector("#size-2-2").click();
    while (!document.querySelector(".attempt")) await new Promise(requestAnimationFrame);
    const floor = document.querySelector(".floor");
    floor.after(floor.cloneNode(true));
    floor.style.display = "none";
  });
  await browser.waitFor(".stamp", "No block");
  await tryAllIn(".attempt");
  assert.deepEqual(unseen, []);
});
