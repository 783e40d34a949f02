// Reads the text back from a PDF that Chromium wrote, which leaves out whatever ran off the paper.
import { inflateSync } from "node:zlib";

// The text of each sheet, without its spaces.
export function sheetsOf(pdf) {
  const found = pdf.toString("latin1").matchAll(/(\d+) 0 obj\n(.*?)\nendobj/gs);
  const objects = new Map([...found].map(([, id, body]) => [id, body]));

  function stream(object, key) {
    const id = object.match(`/${key} (\\d+)`)?.[1];
    const [, head, data] = objects.get(id)?.match(/^(.*?)stream\n(.*)\nendstream$/s) ?? [, "", ""];
    return head.includes("Flate") ? inflateSync(Buffer.from(data, "latin1")).toString("latin1") : data;
  }

  const sheets = [...objects.values()].filter((body) => body.startsWith("<</Type /Page\n"));
  return sheets.map((sheet) => {
    const fonts = new Map(
      [...sheet.matchAll(/\/(F\d+) (\d+) 0 R/g)].map(([, name, id]) => [
        name,
        lettersOf(stream(objects.get(id), "ToUnicode")),
      ]),
    );
    let text = "", letters;
    for (const [, font, glyphs] of stream(sheet, "Contents").matchAll(/\/(F\d+) \S+ Tf|<(\w+)> Tj/g)) {
      if (font) letters = fonts.get(font);
      else text += glyphs.replace(/..../g, (glyph) => letters.get(hex(glyph)) ?? "?");
    }
    return squeezed(text);
  });
}

export const squeezed = (text) => text.replace(/\s/g, "");

const hex = (digits) => parseInt(digits, 16);

// A font's table gives the letter for one glyph, or for the first of a run of them.
function lettersOf(table) {
  const letters = new Map();
  for (const [, first, last, letter] of table.matchAll(/^<(\w{4})>(?: <(\w{4})>)? <(\w{4})>$/gm)) {
    for (let glyph = hex(first); glyph <= hex(last ?? first); glyph++) {
      letters.set(glyph, String.fromCharCode(hex(letter) + glyph - hex(first)));
    }
  }
  return letters;
}
