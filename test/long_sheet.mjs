#!/usr/bin/env node
// Prints sheets to PDF, since a page test doesn't split them into pages.
import assert from "node:assert/strict";
import { withTab } from "./chromium.mjs";
import { readPages } from "./pdf.mjs";

const a4 = { paperWidth: 8.27, paperHeight: 11.69 };

// Line breaks, capitals and ligatures are the printer's business.
const squeezed = (text) => text.normalize("NFKC").toLowerCase().replace(/\s/g, "");
const has = (page, words) => squeezed(page).includes(squeezed(words));

async function print(tab, paper) {
  const { data } = await tab.send("Page.printToPDF", paper);
  return readPages(Buffer.from(data, "base64"));
}

function writeNotes(lines) {
  const notes = document.querySelector("textarea");
  notes.value = Array.from({ length: lines }, (_, i) => `Note ${i + 1}.`).join("\n");
  notes.dispatchEvent(new InputEvent("input", { bubbles: true }));
}

await withTab(async (tab) => {
  await tab.click("Example", "Wires", "Yes, there are wires", "Details");
  await tab.run(writeNotes, 14);
  const pages = await print(tab, a4);
  assert.deepEqual(pages.map((page) => has(page, "On hold")), [true, true]);
});
