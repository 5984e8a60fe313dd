#!/usr/bin/env node
// After the browser is killed, the page goes on as if it hadn't been. A page test can't kill one.
import assert from "node:assert/strict";
import { rmSync } from "node:fs";
import { join } from "node:path";
import test from "node:test";
import { setTimeout as sleep } from "node:timers/promises";
import { withBrowser } from "./lib/chromium.mjs";

// The player's designs before the crash, with the latest first.
const own = ["BRbg-GBgr-RGrb-gBRb-GBgr", "BRbg-GBgr-RGrb-gBRb", "BRbg-GBgr-RGrb-BRbg", "BRbg-GBgr-RGrb"];
const linked = "GGgg-RRrr";
const promise = "Undo brings back your own.";

// Each of these runs in its own copy of the crashed profile.
const checks = [];

function afterACrash(title, check) {
  checks.push({ title, check });
}

// Reads the tiles on the workbench back from their edges' labels, as a code.
function tiles(browser) {
  return browser.run(() => [...document.querySelectorAll(".rack li > svg")].map(tile =>
    [...tile.querySelectorAll(".edge")].map(edge => {
      const [, , glaze, facing] = edge.ariaLabel.split(" ");
      return facing === "tab" ? glaze[0].toUpperCase() : glaze[0];
    }).join("")).join("-"));
}

// The plan's cells in reading order, with x for empty.
async function cells(browser) {
  await browser.click("My plan");
  return browser.run(() => [...document.querySelectorAll(".cell")].map(cell => cell.ariaLabel.match(/: ([A-H])/)?.[1] ?? "x").join(""));
}

// The tiles that are on the workbench, and then those that each Undo gives.
async function undoAll(browser) {
  const found = [await tiles(browser)];
  while (await browser.run(() => !document.querySelector("[aria-label=Undo]").disabled)) {
    await browser.click("Undo");
    found.push(await tiles(browser));
  }
  return found;
}

afterACrash("Undo goes from a link's tiles back through all of your own", async browser => {
  await browser.open(`?tiles=${linked}`);
  await browser.waitFor(".toast", promise);
  assert.deepEqual(await undoAll(browser), [linked, ...own]);
  await browser.waitFor(".best", "Best 3 of 36");
});

afterACrash("a link's tiles and plan are saved", async browser => {
  await browser.open(`?tiles=${linked}&plan=AB-BA`);
  await browser.waitFor(".toast", promise);
  await browser.waitFor(".best", "Best 3 of 36");
  await browser.open();
  assert.deepEqual([await tiles(browser), await cells(browser)], [linked, "ABBA"]);
  await browser.click("Undo");
  assert.deepEqual([await tiles(browser), await cells(browser)], [own[0], "xxxxxxxxx"]);
});

// The page's first IndexedDB database, which has what the crash took, stays shut until `wakeDisk()`.
function stallDisk() {
  const open = indexedDB.open;
  const woken = new Promise(resolve => (window.wakeDisk = resolve));
  indexedDB.open = (...values) => {
    indexedDB.open = open;
    const request = indexedDB.open(...values);
    request.addEventListener("success", event => {
      event.stopImmediatePropagation();
      woken.then(() => request.dispatchEvent(new Event("success")));
    }, { once: true });
    return request;
  };
}

async function openWithSlowDisk(browser, query) {
  await browser.send("Page.enable");
  const stall = await browser.send("Page.addScriptToEvaluateOnNewDocument", { source: `(${stallDisk})()` });
  await browser.open(query);
  await browser.send("Page.removeScriptToEvaluateOnNewDocument", stall);
}

afterACrash("a reload before your work has come back keeps the link", async browser => {
  await openWithSlowDisk(browser, `?tiles=${linked}`);
  await browser.open(await browser.run(() => location.search));
  await browser.waitFor(".toast", promise);
  assert.deepEqual(await undoAll(browser), [linked, ...own]);
  assert.equal(await browser.run(() => location.search), "");
});

// Whatever is done before the player's work comes back, nothing of either is lost.
for (const { link, buttons = [], designs, notice, stamp, book = ["3"] } of [
  { designs: own },
  { link: linked, designs: [linked, ...own], notice: promise },
  { link: own[0], designs: own, notice: "already on your workbench" },
  { link: own[2], designs: [own[2], ...own], notice: promise },
  { link: own[3], designs: [own[3], ...own], notice: promise },
  { link: linked, buttons: ["Remove A"], designs: ["RRrr", linked, ...own] },
  { link: linked, buttons: ["Undo"], designs: own },
  { link: linked, buttons: ["Undo", "Redo"], designs: [linked, ...own] },
  { link: linked, buttons: ["Call the inspector"], designs: [linked, ...own], notice: promise, stamp: "Score 1", book: ["1", "3"] },
  { buttons: ["Remove A"], designs: ["GBgr-RGrb", own[3], ...own] },
  { buttons: ["2×2"], designs: [own[3], ...own], stamp: "Score 3" },
]) {
  afterACrash(`with a slow disk: ${[link ?? "no link", ...buttons].join(", ")}`, async browser => {
    await openWithSlowDisk(browser, link ? `?tiles=${link}` : "");
    for (const button of buttons) await browser.click(button);
    if (stamp) await browser.waitFor(".stamp", stamp);
    const isPromised = async () => (await browser.texts(".toast")).join().includes(promise);
    await sleep(300);
    assert(!(await isPromised()), "Undo was promised too soon");

    await browser.run(() => window.wakeDisk());
    await browser.waitFor(".best", "Best 3 of 36");
    await browser.finishWithDisk();
    if (notice) await browser.waitFor(".toast", notice);
    assert.equal(await isPromised(), notice === promise);
    assert.deepEqual(await browser.texts(".stamp"), stamp ? [stamp] : []);

    const saved = await browser.run(() =>
      Object.fromEntries(Object.keys(localStorage).map(key => [key.split("/").pop(), localStorage[key]])));
    const codes = JSON.parse(saved.designs).codes;
    assert.equal(codes.at(-1), designs[0]);
    assert.deepEqual(new Set(codes), new Set([...designs, link ?? own[0]]));
    assert.deepEqual(await undoAll(browser), designs);
    await browser.open();
    assert.deepEqual(await browser.texts("button.leaf strong"), book);
  });
}

await withBrowser(async crashed => {
  await crashed.open();
  for (const button of ["Copy A", "Turn D", "Copy B", "Call the inspector"]) await crashed.click(button);
  await crashed.waitFor(".stamp", "Score 3");
  await sleep(2000);
  await crashed.finishWithDisk();
  await crashed.kill();

  // Chromium writes local storage to disk a few seconds late, which a slow machine might allow it.
  rmSync(join(crashed.profile, "Default", "Local Storage"), { recursive: true });
  for (const { title, check } of checks) await test(title, { timeout: 120_000 }, () => withBrowser(check, crashed.profile));
});
