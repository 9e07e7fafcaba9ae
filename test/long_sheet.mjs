#!/usr/bin/env node
// Prints sheets to PDF, since a page test doesn't split them into pages.
import assert from "node:assert/strict";
import { withTab } from "./chromium.mjs";
import { readPages } from "./pdf.mjs";

const a4 = { paperWidth: 8.27, paperHeight: 11.69 };
const papers = [a4, { ...a4, landscape: true }, { paperWidth: 8.5, paperHeight: 11 }];

// Line breaks, capitals and ligatures are the printer's business.
const squeezed = (text) => text.normalize("NFKC").toLowerCase().replace(/\s/g, "");
const has = (page, words) => squeezed(page).includes(squeezed(words));

async function print(tab, paper) {
  const { data } = await tab.send("Page.printToPDF", paper);
  return readPages(Buffer.from(data, "base64"));
}

function writeNotes(lines) {
  const notes = document.querySelector("textarea");
  notes.value = Array.from({ length: lines }, (_, i) => `Note ${i + 1}.`).join("\n");
  notes.dispatchEvent(new InputEvent("input", { bubbles: true }));
}

// Each page has to stand by itself, and no item or note may fall between two of them.
async function expectWholePages(tab, stamp) {
  const lines = await tab.run(() => [
    ...document.querySelectorAll(".item, [data-entry=Notes] dd"),
  ].flatMap((it) => it.textContent.split("\n")));

  for (const paper of papers) {
    const pages = await print(tab, paper);
    assert(pages.length > 1 && lines.length > 0);
    assert.deepEqual(lines.filter((line) => !pages.some((page) => has(page, line))), []);
    for (const [i, page] of pages.entries()) {
      const marks = ["No. 0002", stamp, `Page ${i + 1} of ${pages.length}`];
      assert.deepEqual(marks.filter((mark) => !has(page, mark)), []);
    }
  }
}

await withTab(async (tab) => {
  await tab.click("Example", "Wires", "Yes, there are wires", "Details");
  await tab.run(writeNotes, 14);
  const pages = await print(tab, a4);
  assert.deepEqual(pages.map((page) => has(page, "On hold")), [true, true]);
  await expectWholePages(tab, "On hold");

  // These notes are longer than a page.
  await tab.run(writeNotes, 100);
  await tab.click("Wires", "None, I've looked all round");
  await expectWholePages(tab, "Ready to load");

  await tab.click("Details");
  await tab.run(writeNotes, 0);
  for (const side of ["North", "East", "South", "West"]) {
    await tab.click(side, "Shed or roof", "Pond", "Flower beds", "Parked cars", "Next door", "Road");
    await tab.click("No, too delicate", "Can't count on it", "Busy, or a bus route");
  }

  await expectWholePages(tab, "Unfinished");
});
