#!/usr/bin/env node
// After the browser is killed, the page goes on as if it hadn't been. A page test can't kill one.
import assert from "node:assert/strict";
import { rmSync } from "node:fs";
import { join } from "node:path";
import test from "node:test";
import { setTimeout as sleep } from "node:timers/promises";
import { withBrowser } from "./lib/chromium.mjs";

// The player's designs before the crash, with the latest first.
const own = ["BRbg-GBgr-RGrb-gBRb-GBgr", "BRbg-GBgr-RGrb-gBRb", "BRbg-GBgr-RGrb-BRbg", "BRbg-GBgr-RGrb"];
const linked = "GGgg-RRrr";
const promise = "Undo brings back your own.";

function afterACrash(title, check) {
  test(title, { timeout: 120_000 }, () => withBrowser(async browser => {
    await browser.open();
    for (const button of ["Copy A", "Turn D", "Copy B", "Call the inspector"]) await browser.click(button);
    await browser.waitFor(".stamp", "Score 3");
    await sleep(2000);
    await browser.kill();

    // Chromium writes local storage to disk a few seconds late, which a slow machine might allow it.
    rmSync(join(browser.profile, "Default", "Local Storage"), { recursive: true });
    await browser.start();
    await check(browser);
  }));
}

// Reads the tiles on the workbench back from their edges' labels, as a code.
function tiles(browser) {
  return browser.run(() => [...document.querySelectorAll(".rack li > svg")].map(tile =>
    [...tile.querySelectorAll(".edge")].map(edge => {
      const [, , glaze, facing] = edge.ariaLabel.split(" ");
      return facing === "tab" ? glaze[0].toUpperCase() : glaze[0];
    }).join("")).join("-"));
}

// The plan's cells in reading order, with x for empty.
async function cells(browser) {
  await browser.click("My plan");
  return browser.run(() => [...document.querySelectorAll(".cell")].map(cell => cell.ariaLabel.match(/: ([A-H])/)?.[1] ?? "x").join(""));
}

// The tiles that are on the workbench, and then those that each Undo gives.
async function undoAll(browser) {
  const found = [await tiles(browser)];
  while (await browser.run(() => !document.querySelector("[aria-label=Undo]").disabled)) {
    await browser.click("Undo");
    found.push(await tiles(browser));
  }
  return found;
}

afterACrash("Undo goes from a link's tiles back through all of your own", async browser => {
  await browser.open(`?tiles=${linked}`);
  await browser.waitFor(".toast", promise);
  assert.deepEqual(await undoAll(browser), [linked, ...own]);
  await browser.waitFor(".best", "Best 3 of 36");
});

afterACrash("a link's tiles and plan are saved", async browser => {
  await browser.open(`?tiles=${linked}&plan=AB-BA`);
  await browser.waitFor(".toast", promise);
  await browser.waitFor(".best", "Best 3 of 36");
  await browser.open();
  assert.deepEqual([await tiles(browser), await cells(browser)], [linked, "ABBA"]);
  await browser.click("Undo");
  assert.deepEqual([await tiles(browser), await cells(browser)], [own[0], "xxxxxxxxx"]);
});
