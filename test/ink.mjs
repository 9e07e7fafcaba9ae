#!/usr/bin/env node
// Reads the sheet from its pixels. A style can change how something looks and leave the markup as
// it was, and then no page test notices.
import assert from "node:assert/strict";
import { withTab } from "./chromium.mjs";

const sides = ["North", "East", "South", "West"];
const onPaper = { name: "paper", media: "print", width: 718, scheme: "light" };
const surfaces = [
  { name: "a desk's screen", media: "screen", width: 1280, scheme: "light" },
  { name: "a phone in dark mode", media: "screen", width: 390, scheme: "dark" },
  onPaper,
];

// Runs in the page, on a screenshot of it.
async function readSheet(png) {
  const bytes = Uint8Array.from(atob(png), (character) => character.charCodeAt(0));
  const picture = await createImageBitmap(new Blob([bytes]));
  const canvas = new OffscreenCanvas(picture.width, picture.height).getContext("2d");
  canvas.drawImage(picture, 0, 0);
  const { data } = canvas.getImageData(0, 0, picture.width, picture.height);

  // From 0 for black to 255 for white. Ink is much darker than its paper, and a tint a little.
  const [inkContrast, tintContrast] = [80, 25];
  function lightness({ x, y }) {
    const [column, row] = [x, y].map((it) => Math.floor(it * devicePixelRatio));
    const at = 4 * (row * picture.width + column);
    return 0.3 * data[at] + 0.59 * data[at + 1] + 0.11 * data[at + 2];
  }

  const sheet = [...document.querySelectorAll(".sheet")].find((it) => it.checkVisibility());
  const toScreen = sheet.querySelector(".plan").getScreenCTM();
  function onPlan(bearing, distance) {
    const angle = (bearing * Math.PI) / 180;
    const point = new DOMPoint(distance * Math.sin(angle), -distance * Math.cos(angle));
    return point.matrixTransform(toScreen);
  }

  // Looks inside a quarter's outline, and round its caption. The patterns are told apart by how
  // much of the paper they cover.
  const captions = [...sheet.querySelectorAll(".plan .caption")]
    .map((caption) => caption.getBoundingClientRect());
  const isOnCaption = ({ x, y }) => captions.some(
    (it) => it.left - 1 < x && x < it.right + 1 && it.top - 1 < y && y < it.bottom + 1,
  );

  function shading(bearing) {
    const paper = lightness(onPlan(45, 150));
    const depths = [];
    for (let turn = -35; turn <= 35; turn += 0.5) {
      for (let distance = 25; distance <= 85; distance += 0.5) {
        const point = onPlan(bearing + turn, distance);
        if (!isOnCaption(point)) depths.push(paper - lightness(point));
      }
    }

    const inked = depths.filter((depth) => depth > inkContrast).length / depths.length;
    if (inked === 0) return depths.every((depth) => depth > tintContrast) ? "grey" : "bare";
    return inked < 0.08 ? "dots" : inked < 0.3 ? "stripes" : inked < 0.8 ? "crosshatch" : "solid";
  }

  function hasInk(box) {
    let [darkest, lightest] = [255, 0];
    for (let y = box.top + box.height / 4; y < box.bottom - box.height / 4; y += 0.5) {
      for (let x = box.left; x < box.right; x += 0.5) {
        darkest = Math.min(darkest, lightness({ x, y }));
        lightest = Math.max(lightest, lightness({ x, y }));
      }
    }

    return box.left >= 0 && box.right <= innerWidth && lightest - darkest > inkContrast;
  }

  const [legible, illegible] = [[], []];
  const texts = document.createTreeWalker(sheet, NodeFilter.SHOW_TEXT);
  while (texts.nextNode()) {
    const range = new Range();
    range.selectNode(texts.currentNode);
    const words = texts.currentNode.data.trim();
    if (words) (hasInk(range.getBoundingClientRect()) ? legible : illegible).push(words);
  }

  return { shadings: [0, 90, 180, 270].map(shading), legible, illegible };
}

async function lookAt(tab, { media, width, scheme }) {
  const features = [
    { name: "prefers-color-scheme", value: scheme },
    { name: "prefers-reduced-motion", value: "reduce" },
  ];

  // The window is made as tall as the page, so that the whole sheet is in one picture.
  const resize = (height) => tab.send(
    "Emulation.setDeviceMetricsOverride",
    { width, height, deviceScaleFactor: 2, mobile: false },
  );
  await tab.send("Emulation.setEmulatedMedia", { media, features });
  await resize(800);
  await resize(await tab.run(() => document.documentElement.scrollHeight));
  const { data } = await tab.send("Page.captureScreenshot", { optimizeForSpeed: true });
  return tab.run(readSheet, data);
}

// `shadings` go clockwise from north. Every text has to be legible, and `phrases` be among them.
async function expectSheet(tab, shadings, phrases, chosen = surfaces) {
  for (const surface of chosen) {
    const seen = await lookAt(tab, surface);
    const missing = phrases.filter((phrase) => !seen.legible.some((it) => it.includes(phrase)));
    assert.deepEqual(
      { on: surface.name, shadings: seen.shadings, illegible: seen.illegible, missing },
      { on: surface.name, shadings, illegible: [], missing: [] },
    );
  }
}

const grounds = [
  { shading: "crosshatch", labels: ["Greenhouse"] },
  { shading: "dots", labels: ["Open lawn"] },
  { shading: "stripes", labels: ["Road", "Quiet enough to hold traffic"] },
  { shading: "grey", labels: ["Fence"] }, // This leaves a question open.
];

await withTab(async (tab) => {
  const hold = ["On hold", "Nobody climbs or cuts"];
  await expectSheet(tab, ["grey", "grey", "grey", "grey"], hold);

  // Each shading takes a turn on each side.
  await tab.click("Wires", "Yes, there are wires");
  for (const turn of sides.keys()) {
    const turned = sides.map((_, i) => grounds[(i + turn) % grounds.length]);
    for (const [i, side] of sides.entries()) await tab.click(side, ...turned[i].labels);
    await expectSheet(tab, turned.map((it) => it.shading), [...hold, "Lowering rope and slings"]);
    for (const [i, side] of sides.entries()) await tab.click(side, turned[i].labels[0]);
  }

  // Wires black out a side, whatever is beneath it.
  for (const [i, side] of sides.entries()) await tab.click(side, ...grounds[i].labels);
  const warnings = [...hold, "WIRES", "Wires: do not cut"];
  await tab.click("Wires", "To the east", "To the west");
  await expectSheet(tab, ["crosshatch", "solid", "stripes", "solid"], warnings);
  await tab.click("To the north", "To the east", "To the south", "To the west");
  await expectSheet(tab, ["solid", "dots", "solid", "grey"], warnings);

  // A climber's copy is shaded too, though the sheet that's on the screen is then hidden.
  await tab.click("Add tree");
  for (const [i, side] of sides.entries()) await tab.click(side, ...grounds[i].labels);
  await tab.click("Wires", "Yes, there are wires", "To the west");
  await tab.pressPrint("Print T2");
  const shadings = ["crosshatch", "dots", "stripes", "solid"];
  await expectSheet(tab, shadings, [...warnings, "Climber's copy, T2"], [onPaper]);
});
