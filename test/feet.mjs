#!/usr/bin/env node
// Prints sheets that nearly fill their last side, where a foot is most easily lost.
import assert from "node:assert/strict";
import { withTab } from "./chromium.mjs";
import { a4, has, nameTree, print, squeezed, writeNotes } from "./printing.mjs";

// Each side has the foot, its page count, and some of the sheet.
function expectFeet(pages, foot, when) {
  for (const [i, page] of pages.entries()) {
    const marks = [foot, `Page ${i + 1} of ${pages.length}`];
    const where = `${when}, side ${i + 1} of ${pages.length}`;
    for (const mark of marks) assert(has(page, mark), `${where} lacks "${mark}"`);
    const rest = marks.reduce((text, mark) => text.replace(squeezed(mark), ""), squeezed(page));
    assert.notEqual(rest, "", `${where} has only its foot`);
  }
}

async function makeBeechAndApple(tab) {
  await tab.click("Example", "Add tree");
  await tab.run(nameTree, "Apple");
  await tab.click("Take the tree down", "Grind it out", "Under 6m");
  await tab.click("North", "Greenhouse", "One person could hold them", "In this tree");
  for (const side of ["East", "South", "West"]) await tab.click(side, "Open lawn");
  await tab.click("Wires", "None, I've looked all round");
}

// Runs in the page.
function fillStorage() {
  for (let size = 2 ** 22; size >= 1; size /= 2) {
    try {
      localStorage.setItem("filler", (localStorage.getItem("filler") ?? "") + "x".repeat(size));
    } catch {
      // There may be room for half as much.
    }
  }
}

async function expectSidesWhileUnsaved(tab, sides) {
  await tab.waitUntil(() => document.body.innerText.includes("couldn't be saved on this device"));
  const pages = await print(tab, a4);
  expectFeet(pages, "No. 0002 · On hold: overhead wires", "Under the warning");
  assert.equal(pages.length, sides);
  await tab.click("Dismiss");
  assert.deepEqual(await print(tab, a4), pages);
}

await withTab(async (tab) => {
  await tab.click("Example");
  await tab.run(fillStorage);
  await tab.click("Wires", "Yes, there are wires", "Power");
  await expectSidesWhileUnsaved(tab, 1);
});

await withTab(async (tab) => {
  await makeBeechAndApple(tab);
  await tab.run(fillStorage);
  await tab.click("Yes, there are wires", "Power", "To the west");
  await tab.click("Add tree", "Reduce the crown", "Over 15m");
  await tab.click("North", "Greenhouse", "Too heavy to hold", "In this tree");
  await tab.click("East", "Fence", "No, it stays up", "One person could hold them", "In this tree");
  await tab.click("South", "Pavement", "Yes, there's a way round", "West", "Open lawn");
  await tab.click("Wires", "None, I've looked all round");
  await expectSidesWhileUnsaved(tab, 2);
});

await withTab(async (tab) => {
  await makeBeechAndApple(tab);
  await tab.click("I can't be sure", "Details");
  for (let lines = 0; lines <= 12; lines++) {
    await tab.run(writeNotes, lines);
    await tab.pressPrint("Print T1");
    const foot = "No. 0002 · T1 · On hold: doubt about wires";
    expectFeet(await print(tab, a4), foot, `With ${lines} lines of notes`);
  }
});
