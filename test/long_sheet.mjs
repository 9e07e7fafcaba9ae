#!/usr/bin/env node
// Prints sheets to PDF, since a page test doesn't split them into pages.
import assert from "node:assert/strict";
import { withTab } from "./chromium.mjs";
import { a4, has, print, squeezed } from "./printing.mjs";
import { addBeech, nameTree, writeNotes } from "./steps.mjs";

const papers = [a4, { ...a4, landscape: true }, { paperWidth: 8.5, paperHeight: 11 }];

// Each page has to stand by itself, and no item or note may fall between two of them.
async function expectWholePages(tab, stamp) {
  const texts = await tab.texts(".item, [data-entry=Notes] dd");
  const lines = texts.flatMap((it) => it.split("\n"));
  for (const paper of papers) {
    const pages = await print(tab, paper);
    assert(pages.length > 1 && lines.length > 0);
    assert.deepEqual(lines.filter((line) => !pages.some((page) => has(page, line))), []);
    for (const [i, page] of pages.entries()) {
      const marks = ["No. 0002", stamp, `Page ${i + 1} of ${pages.length}`];
      assert.deepEqual(marks.filter((mark) => !has(page, mark)), []);
    }
  }
}

await withTab(async (tab) => {
  await tab.click("Example", "Wires", "Yes, there are wires", "Details");
  await writeNotes(tab, 14);
  const pages = await print(tab, a4);
  assert.deepEqual(pages.map((page) => has(page, "On hold")), [true, true]);
  await expectWholePages(tab, "On hold");

  // These notes are longer than a page.
  await writeNotes(tab, 100);
  await tab.click("Wires", "None, I've looked all round");
  await expectWholePages(tab, "Ready to load");

  await tab.click("Details");
  await writeNotes(tab, 0);
  for (const side of ["North", "East", "South", "West"]) {
    await tab.click(side, "Shed or roof", "Pond", "Flower beds", "Parked cars", "Next door", "Road");
    await tab.click("No, too delicate", "Can't count on it", "Busy, or a bus route");
  }

  await expectWholePages(tab, "Unfinished");
});

// All of a block's words come after its heading and before the next, on that same page. They're
// looked for one by one, since the carbon's shadow puts each line in the PDF twice. Its button
// isn't printed.
async function expectWholeBlocks(tab) {
  const blocks = await tab.run(() => [...document.querySelectorAll(".block")].map(
    (it) => it.innerText.replace(it.querySelector("button").innerText, "").split(/\s+/),
  ));

  for (const paper of papers) {
    const pages = (await print(tab, paper)).map(squeezed);
    const pieces = pages.flatMap((page) => page.match(/t\d+beech.*?(?=t\d+beech|$)/g) ?? []);
    assert.deepEqual([blocks.length, pieces.length], [12, 12]);
    for (const [i, words] of blocks.entries()) {
      assert.deepEqual(words.filter((it) => !has(pieces[i], it)), [], `${words[0]} is split`);
    }
  }
}

// Runs in the page. For each tree's number in the list, says if the next word is on the same line.
function numbersKeptWithWords() {
  const texts = [...document.querySelectorAll("#sheet .reason")].flatMap((it) => [...it.childNodes]);
  return texts.flatMap((text) => [...text.data.matchAll(/T\d+\s\S/g)].map((found) => {
    const range = new Range();
    range.setStart(text, found.index);
    range.setEnd(text, found.index + found[0].length);
    return new Set([...range.getClientRects()].map((it) => it.top)).size === 1;
  }));
}

async function expectNoLineEndsOnNumber(tab) {
  for (const [media, width] of [["screen", 1280], ["screen", 375], ["print", 718]]) {
    await tab.send("Emulation.setEmulatedMedia", { media });
    await tab.send(
      "Emulation.setDeviceMetricsOverride",
      { width, height: 900, deviceScaleFactor: 1, mobile: false },
    );

    // Fourteen of the example's items are for each of the twelve trees.
    assert.deepEqual(await tab.run(numbersKeptWithWords), Array(14 * 12).fill(true));
  }

  await tab.send("Emulation.setEmulatedMedia", { media: "" });
  await tab.send("Emulation.clearDeviceMetricsOverride");
}

// T9's copy takes that many sides of A4, and the browser's next print is of the whole sheet again.
async function expectClimbersCopy(tab, sides) {
  assert.equal(await tab.pressPrint("Print T9"), "Climber's copy, T9");
  const pages = await print(tab, a4);
  const foot = "No. 0002 · T9 · Ready to load";
  assert.deepEqual(pages.map((page) => has(page, foot)), Array(sides).fill(true));

  const paper = pages.join("");
  const items = await tab.texts("#sheet .item");
  assert.equal(items.filter((item) => has(paper, item)).length, 17);
  assert.deepEqual(squeezed(paper).match(/t\d+beech/g), ["t9beech"]);
  assert(has(paper, "Climber's copy, T9") && !has(paper, "Crew copy") && !has(paper, "Print"));

  const whole = (await print(tab, a4)).join("");
  assert.equal(squeezed(whole).match(/t\d+beech/g).length, 12);
  assert(has(whole, "Crew copy") && !has(whole, "Climber's") && !has(whole, "Print"));
}

await withTab(async (tab) => {
  await tab.click("Example");
  await nameTree(tab, "Beech");
  for (let number = 2; number <= 12; number++) await addBeech(tab, "Beech");

  await expectWholePages(tab, "Ready to load");
  await expectWholeBlocks(tab);
  await expectNoLineEndsOnNumber(tab);
  await expectClimbersCopy(tab, 1);
  await tab.click("Details");
  await writeNotes(tab, 30);
  await expectClimbersCopy(tab, 2);
  await writeNotes(tab, 1);

  // Taller blocks break the pages elsewhere, and the reasons run to many lines.
  for (let number = 1; number <= 12; number++) {
    await tab.click(`T${number}`);
    for (const side of ["North", "East", "South", "West"]) {
      await tab.click(side, "Shed or roof", "Pond");
    }
  }

  await expectWholePages(tab, "Unfinished");
  await expectWholeBlocks(tab);
});
