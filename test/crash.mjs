#!/usr/bin/env node
// Kills the browser soon after a job was started, and opens the page again.
import assert from "node:assert/strict";
import { setTimeout as sleep } from "node:timers/promises";
import { withBrowser } from "./chromium.mjs";

const openSheet = (tab) => tab.texts(".serial, .stamp strong");

// Chromium soon writes its first saves to disk, and then puts off the next for about a minute.
async function reopen(browser, { isKilled }) {
  const tab = await browser.openTab();
  await tab.click("Example", "Details");
  await tab.run(() => document.querySelector("textarea").focus());
  await tab.send("Input.insertText", { text: "Wasps. " });
  await sleep(8_000);
  await tab.click("New job", "Wires", "Yes, there are wires");
  await sleep(15_000);
  await browser.restart({ isKilled });
  return browser.openTab();
}

const afterKill = withBrowser(async (browser) => {
  const tab = await reopen(browser, { isKilled: true });
  await tab.waitUntil(() => document.body.textContent.includes("No. 0003"));

  // Whether the page opens before or after the job is recovered is up to the browser.
  if ((await openSheet(tab))[0] !== "No. 0003") {
    assert.match((await tab.texts(".toast")).join(), /^No\. 0003 is a later job than this one\./);
    await tab.click("Open it");
  }

  assert.deepEqual(await openSheet(tab), ["No. 0003", "On hold"]);
});

const afterQuit = withBrowser(async (browser) => {
  const tab = await reopen(browser, { isKilled: false });
  await sleep(2_000);
  assert.deepEqual(await openSheet(tab), ["No. 0003", "On hold"]);
  assert.deepEqual(await tab.texts(".toast"), []);
});

await Promise.all([afterKill, afterQuit]);
