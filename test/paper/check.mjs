// Prints atlases and reads the paper back. A page test sees the print styles, but not the sheets.
import { readFileSync } from "node:fs";
import { sheetsOf, squeezed } from "./pdf.mjs";
import { withBrowser } from "./printer.mjs";

const papers = {
  A4: [8.27, 11.69],
  A5: [5.83, 8.27],
  Letter: [8.5, 11],
  Legal: [8.5, 14],
  Tabloid: [11, 17],
};

const saved = JSON.parse(readFileSync("site/src/rules/first_edition.json"));

// The fewer the figures, the longer their chapters.
const atlases = [
  { density: 600, chosen: [] },
  { density: 2400, chosen: ["duck"] },
  { density: 1400, chosen: ["duck", "egg", "owl", "tree"] },
  { density: 1400, chosen: saved.chosen },
];

const title = "Proof Sheet";

function linkTo({ density, chosen }) {
  const record = { ...saved, recipe: { ...saved.recipe, density }, chosen };
  return "/#" + Buffer.from(JSON.stringify({ record, tale: { title } })).toString("base64url");
}

function* faultsIn(sheets, rows) {
  const has = (sheet, text) => sheet.includes(squeezed(text));
  const printed = sheets.join("");
  const missing = rows.filter((row) => !has(printed, row));
  if (missing.length > 0) yield `${missing.length} stars are missing, such as ${missing[0]}`;

  // The key to the magnitudes is at the foot of the plate.
  if (!has(sheets[0], "key star")) yield "the plate isn't all on the first sheet";
  if (!has(sheets[1], rows[0])) yield "the index has no stars on its first sheet";
}

await withBrowser(process.env.SITE, async (visit) => {
  for (const atlas of atlases) {
    const page = await visit(linkTo(atlas), title);
    const rows = await page.texts(".chapter ol li");
    if (rows.length < atlas.density) throw new Error(`the index has only ${rows.length} rows`);
    for (const [name, paper] of Object.entries(papers)) {
      for (const fault of faultsIn(sheetsOf(await page.print(paper)), rows)) {
        console.log(`${atlas.chosen.length} of the kit, at ${atlas.density}, on ${name}: ${fault}`);
        process.exitCode = 1;
      }
    }
  }
});
