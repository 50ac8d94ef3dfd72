// Reads the text of a PDF that Chromium wrote, whether or not something is drawn over it.
import { inflateSync } from "node:zlib";

function readObjects(pdf) {
  const source = pdf.toString("latin1");
  const start = /(\d+) 0 obj\n(.*?)(?:\nendobj| stream\n)/gs;
  const objects = new Map();
  for (let found; (found = start.exec(source)); ) {
    const [whole, number, head] = found;
    const size = whole.endsWith(" stream\n") ? Number(head.match(/\/Length (\d+)/)[1]) : 0;
    const bytes = pdf.subarray(start.lastIndex, (start.lastIndex += size));
    const stream = () => (head.includes("/FlateDecode") ? inflateSync(bytes) : bytes);
    objects.set(number, { head, stream: () => stream().toString("latin1") });
  }
  return objects;
}

function fromUtf16(hex) {
  return Buffer.from(hex, "hex").swap16().toString("utf16le");
}

// What each of a font's glyphs stands for.
function readGlyphs(map) {
  const glyphs = new Map();
  for (const [, kind, rows] of map.matchAll(/beginbf(char|range)\n(.*?)\nendbf/gs)) {
    for (const row of rows.split("\n")) {
      const cells = row.match(/\w+/g);
      const [first, last, text] = kind === "range" ? cells : [cells[0], ...cells];
      for (let step = 0; step <= parseInt(last, 16) - parseInt(first, 16); step++) {
        const letter = step ? String.fromCharCode(parseInt(text, 16) + step) : fromUtf16(text);
        glyphs.set(parseInt(first, 16) + step, letter);
      }
    }
  }
  return glyphs;
}

// Returns each page's text, with a space after each run of it.
export function pageTexts(pdf) {
  const objects = readObjects(pdf);
  const linked = (object, key) => objects.get(object.head.match(`/${key} (\\d+) 0 R`)[1]);

  function textOf(owner, content) {
    let text = "";
    let font;
    const steps = /\/(\w+) [\d.]+ Tf|<(\w+)> Tj|\/(\w+) Do|\bET\b|\b(TJ)\b/g;
    for (const [, fontName, hex, formName, unknown] of content.matchAll(steps)) {
      if (unknown) throw new Error(`Text that's drawn by ${unknown} can't be read`);
      if (fontName) {
        const object = linked(owner, fontName);
        object.glyphs ??= readGlyphs(linked(object, "ToUnicode").stream());
        font = object;
      } else if (hex) {
        const codes = hex.match(font.head.includes("/Type0") ? /..../g : /../g);
        text += codes.map((code) => font.glyphs.get(parseInt(code, 16)) ?? "\uFFFD").join("");
      } else if (formName) {
        const form = linked(owner, formName);
        if (form.head.includes("/Subtype /Form")) text += textOf(form, form.stream());
      } else {
        text += " ";
      }
    }
    return text;
  }

  return [...objects.values()]
    .filter((object) => /\/Type \/Page\b/.test(object.head))
    .map((page) => textOf(page, linked(page, "Contents").stream()).replace(/\s+/g, " "));
}
