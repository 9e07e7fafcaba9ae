// What the scripts that print to PDF share.
import { readPages } from "./pdf.mjs";

export const a4 = { paperWidth: 8.27, paperHeight: 11.69 };

// Line breaks, capitals and ligatures are the printer's business.
export const squeezed = (text) => text.normalize("NFKC").toLowerCase().replace(/\s/g, "");
export const has = (page, words) => squeezed(page).includes(squeezed(words));

export async function print(tab, paper) {
  const { data } = await tab.send("Page.printToPDF", paper);
  return readPages(Buffer.from(data, "base64"));
}
