#!/usr/bin/env node
// Prints sheets that nearly fill their last side, where a foot is most easily lost.
import assert from "node:assert/strict";
import { withBrowser, withTab } from "./chromium.mjs";
import { a4, has, print, squeezed } from "./printing.mjs";
import { addBeech, makeBeechAndApple, nameTree, writeNotes } from "./steps.mjs";

// Each side has the foot, its page count, and some of the sheet.
function expectFeet(pages, foot, when) {
  for (const [i, page] of pages.entries()) {
    const marks = [foot, `Page ${i + 1} of ${pages.length}`];
    const where = `${when}, side ${i + 1} of ${pages.length}`;
    for (const mark of marks) assert(has(page, mark), `${where} lacks "${mark}"`);
    const rest = marks.reduce((text, mark) => text.replace(squeezed(mark), ""), squeezed(page));
    assert.notEqual(rest, "", `${where} has only its foot`);
  }
}

// Runs in the page.
function fillStorage() {
  for (let size = 2 ** 22; size >= 1; size /= 2) {
    try {
      localStorage.setItem("filler", (localStorage.getItem("filler") ?? "") + "x".repeat(size));
    } catch {
      // There may be room for half as much.
    }
  }
}

async function expectSidesWhileUnsaved(tab, sides) {
  await tab.waitUntil(() => document.body.innerText.includes("couldn't be saved on this device"));
  const pages = await print(tab, a4);
  expectFeet(pages, "No. 0002 · On hold: overhead wires", "Under the warning");
  assert.equal(pages.length, sides);
  await tab.click("Dismiss");
  assert.deepEqual(await print(tab, a4), pages);
}

await withTab(async (tab) => {
  await tab.click("Example");
  await tab.run(fillStorage);
  await tab.click("Wires", "Yes, there are wires", "Power");
  await expectSidesWhileUnsaved(tab, 1);
});

await withTab(async (tab) => {
  await makeBeechAndApple(tab);
  await tab.run(fillStorage);
  await tab.click("Yes, there are wires", "Power", "To the west");
  await addBeech(tab);
  await expectSidesWhileUnsaved(tab, 2);
});

await withTab(async (tab) => {
  await makeBeechAndApple(tab);
  await tab.click("I can't be sure", "Details");
  for (let lines = 0; lines <= 12; lines++) {
    await writeNotes(tab, lines);
    await tab.pressPrint("Print T1");
    const foot = "No. 0002 · T1 · On hold: doubt about wires";
    const pages = await print(tab, a4);
    expectFeet(pages, foot, `With ${lines} lines of notes`);
    assert(has(pages.at(-1), "Ask the council"), "The last side has only the small print");
  }
});

// However many lines are left blank between two notes, they don't take a side of their own.
await withTab(async (tab) => {
  await tab.click("Example", "Details");
  for (const between of ["\n\n", "\n".repeat(50), "\n".repeat(200), " \t\n".repeat(400)]) {
    await writeNotes(tab, 3, between);
    const pages = await print(tab, a4);
    expectFeet(pages, "No. 0002 · Ready to load: survey complete", "With blank lines");
    for (const note of ["Note 1.", "Note 2.", "Note 3."]) assert(has(pages.join(""), note));
  }
});

const pixelsInInch = 96;
const paperOf = (pixels) => ({ ...a4, paperHeight: pixels / pixelsInInch });

// Shortening the paper does what lengthening the sheet would, but a pixel at a time. Returns the
// least height at which the sheet still takes no more than that many sides.
async function findTightFit(printAt, sides) {
  let [tooShort, enough] = [400, 3000];
  while (enough - tooShort > 1) {
    const height = Math.floor((tooShort + enough) / 2);
    if ((await printAt(height)).length > sides) tooShort = height;
    else enough = height;
  }

  assert(tooShort > 400 && enough < 3000);
  return enough;
}

async function expectFeetAtAnyLength(tab, button, foot, sides) {
  async function printAt(height) {
    await tab.pressPrint(button);
    const pages = await print(tab, paperOf(height));
    expectFeet(pages, foot, `"${button}" on paper ${height} pixels high`);
    return pages;
  }

  const fit = await findTightFit(printAt, sides);
  for (const short of [2, 3, 5, 8, 13, 21, 34, 55]) await printAt(fit - short);
}

await withTab(async (tab) => {
  await expectFeetAtAnyLength(tab, "Print", "No. 0001 · On hold: wires not checked yet", 1);
  await makeBeechAndApple(tab);
  for (const sides of [1, 2]) {
    await expectFeetAtAnyLength(tab, "Print", "No. 0002 · Ready to load: survey complete", sides);
  }

  await expectFeetAtAnyLength(tab, "Print T2", "No. 0002 · T2 · Ready to load: survey complete", 1);
});

// With not a pixel to spare, the paper is the same under each thing that the screen can put up.
await withBrowser(async (browser) => {
  const other = await browser.openTab();
  await other.click("Example");
  const tab = await browser.openTab();
  const paper = paperOf(await findTightFit((height) => print(tab, paperOf(height)), 1));
  const plain = await print(tab, paper);
  async function expectSamePaper(notice) {
    await tab.send("Page.bringToFront");
    await tab.waitUntil((notice) => document.body.innerText.includes(notice), notice);
    assert.deepEqual(await print(tab, paper), plain, `"${notice}" changes the paper`);
  }

  await other.send("Page.bringToFront");
  await other.click("New job");
  await expectSamePaper("is a later job");

  // The spaces need room in storage, and none on paper.
  await tab.run(fillStorage);
  await nameTree(tab, "Copper beech on the corner" + " ".repeat(9));
  await expectSamePaper("couldn't be saved on this device");
  await tab.click("Jobs");
  await expectSamePaper("Job book");
  await tab.run(() => document.querySelector("[aria-label='Delete No. 0001']").click());
  await expectSamePaper("Delete job No. 0001?");
});
