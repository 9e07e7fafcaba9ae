// What the scripts that print to PDF share.
import { readPages } from "./pdf.mjs";

export const a4 = { paperWidth: 8.27, paperHeight: 11.69 };

// Line breaks, capitals and ligatures are the printer's business.
export const squeezed = (text) => text.normalize("NFKC").toLowerCase().replace(/\s/g, "");
export const has = (page, words) => squeezed(page).includes(squeezed(words));

export async function print(tab, paper) {
  const { data } = await tab.send("Page.printToPDF", paper);
  return readPages(Buffer.from(data, "base64"));
}

// These two run in the page.
export function writeNotes(lines, between = "\n") {
  const notes = document.querySelector("textarea");
  notes.value = Array.from({ length: lines }, (_, i) => `Note ${i + 1}.`).join(between);
  notes.dispatchEvent(new InputEvent("input", { bubbles: true }));
}

export function nameTree(name) {
  const field = document.querySelector(".questions > label input");
  field.value = name;
  field.dispatchEvent(new InputEvent("input", { bubbles: true }));
}
