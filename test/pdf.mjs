// Reads the words on each page of a PDF. It knows only as much of the format as Chromium writes.
import { inflateSync } from "node:zlib";

// Maps a font's glyph numbers to their letters.
function readLetters(table) {
  const letters = new Map();
  const entries = table.slice(table.indexOf("endcodespacerange"));
  for (const [, first, last = first, hex] of entries.matchAll(/^<(\w+)>(?: <(\w+)>)? <(\w+)>$/gm)) {
    const [from, to] = [first, last].map((it) => parseInt(it, 16));
    const units = hex.match(/.{4}/g).map((it) => parseInt(it, 16));
    for (let glyph = from; glyph <= to; glyph++) {
      letters.set(glyph, String.fromCharCode(...units.map((unit) => unit + glyph - from)));
    }
  }

  return letters;
}

// Returns one text for each page, with nothing between its lines.
export function readPages(pdf) {
  const found = pdf.toString("latin1").matchAll(/^(\d+) 0 obj\n(.*?)\nendobj$/gms);
  const objects = new Map([...found].map(([, number, body]) => [number, body]));
  const follow = (object, name) => objects.get(object.match(`/${name} (\\d+) 0 R`)[1]);
  function stream(object) {
    const [, packed] = object.match(/stream\n(.*)\nendstream/s);
    return inflateSync(Buffer.from(packed, "latin1")).toString("latin1");
  }

  return [...objects.values()].filter((it) => /^<<\/Type \/Page\b/.test(it)).map((page) => {
    let [text, letters, glyphPattern] = [""];
    const commands = stream(follow(page, "Contents"));
    for (const [, fontName, glyphs] of commands.matchAll(/\/(\w+) [\d.]+ Tf|<(\w+)> Tj/g)) {
      if (fontName) {
        const font = follow(page, fontName);
        letters = readLetters(stream(follow(font, "ToUnicode")));
        glyphPattern = font.includes("/Type0") ? /.{4}/g : /.{2}/g;
      } else {
        text += glyphs.match(glyphPattern).map((it) => letters.get(parseInt(it, 16))).join("");
      }
    }

    return text;
  });
}
