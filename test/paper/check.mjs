// Prints atlases and reads the paper back. A page test sees the print styles, but not the sheets.
import { readFileSync } from "node:fs";
import { withBrowser } from "../common/browser.mjs";
import { linkTo, opening } from "../common/links.mjs";
import { sheetsOf, squeezed } from "./pdf.mjs";

const papers = {
  A4: [8.27, 11.69],
  A5: [5.83, 8.27],
  Letter: [8.5, 11],
  Legal: [8.5, 14],
  Tabloid: [11, 17],
};

const saved = JSON.parse(readFileSync("site/src/rules/first_edition.json"));

// A legend of 2,000 letters, whose words are all different, so that each can be looked for.
function longestLegend(figure, wordsInParagraph) {
  let legend = "";
  for (let i = 1; legend.length < 1970; i++) {
    legend += `${figure}${i}.${i % wordsInParagraph === 0 ? "\n\n" : " "}`;
  }
  return `${legend}${figure}`.padEnd(2000, "z");
}

// As much as a figure of her own can hold: 60 shapes that cross the board 200 times, and its texts.
function scribble(id) {
  let state = id + 1;
  const place = () => (state = (state * 48271) % 2147483647) % 1001;
  const shape = () => ({ tint: "rust", marks: Array.from({ length: 200 }, () => [place(), place()]) });
  const keys = [[50, 300], [280, 150], [950, 600], [500, 850], [500, 500]];
  return {
    name: `Scribble ${id}`,
    latin: `Chaos${id}`.padEnd(28, "m"),
    strokes: Array.from({ length: 60 }, shape),
    keys: keys.map((at, i) => ({ at, part: `part${id}of${i}`.padEnd(28, "m") })),
  };
}

const suites = {
  drawings: [
    {
      from: opening,
      density: 1400,
      chosen: ["duck", ...Array.from({ length: 8 }, (_, own) => ({ own }))],
      drawings: Array.from({ length: 8 }, (_, id) => scribble(id)),
      papers: ["A4"],
    },
  ],

  // The fewer the figures, the longer their chapters.
  stars: [
    { density: 600, chosen: [] },
    { from: opening, density: 2400, chosen: ["duck"] },
    { density: 1400, chosen: ["duck", "egg", "owl", "tree"] },
    { density: 1400, chosen: saved.chosen },
  ],

  legends: [
    // These are in five paragraphs.
    {
      from: opening,
      density: 1400,
      chosen: opening.chosen,
      legends: { duck: longestLegend("duck", 48), owl: longestLegend("owl", 60) },
      duck_shares_a_sheet_on: ["A4", "Letter"],
    },

    // The Duck's is one paragraph, and the Tree's runs over many sheets.
    {
      density: 1400,
      chosen: ["duck", "tree"],
      legends: { duck: longestLegend("duck", 1000), tree: longestLegend("tree", 2) },
      prints_faint_stars: false,
    },

    // On Letter, this ends at the very foot of the index's first sheet.
    {
      density: 1400,
      chosen: ["duck", "tree"],
      legends: { duck: Array.from({ length: 24 }, (_, i) => `line${i}.`).join("\n") },
      prints_faint_stars: false,
    },
  ],
};

const title = "Proof Sheet";

function open(visit, { from = saved, density, chosen, drawings = [], legends = {}, prints_faint_stars = true }) {
  const tale = { title, prints_faint_stars, legends: Object.entries(legends) };
  const record = { ...from, recipe: { ...from.recipe, density }, chosen };
  return visit(linkTo(record, drawings, tale), title);
}

// A paper's sides are in inches.
async function print(page, [paperWidth, paperHeight]) {
  const settings = { paperWidth, paperHeight, landscape: true };
  return Buffer.from((await page.command("Page.printToPDF", settings)).data, "base64");
}

async function chaptersOf(page) {
  const names = await page.texts(".chapter h3");
  const rowsOf = (i) => page.texts(`.chapter:nth-of-type(${i + 1}) ol li`);
  return Promise.all(names.map(async (name, i) => ({ name, rows: await rowsOf(i) })));
}

function* faultsIn(sheets, chapters, words) {
  const rows = chapters.flatMap((chapter) => chapter.rows);
  const has = (sheet, text) => sheet.includes(squeezed(text));
  const printed = sheets.join("");
  for (const [kind, texts] of Object.entries({ stars: rows, words })) {
    const wrong = texts.filter((text) => printed.split(squeezed(text)).length !== 2);
    if (wrong.length > 0) yield `${wrong.length} ${kind} aren't there just once, such as ${wrong[0]}`;
  }

  for (const { name, rows } of chapters) {
    const listing = sheets.filter((sheet) => rows.some((row) => has(sheet, row)));
    const bare = listing.filter((sheet) => !has(sheet, name.toUpperCase()));
    if (bare.length > 0) yield `${bare.length} sheets have stars of ${name}, and don't name it`;
  }

  // The key to the magnitudes is at the foot of the plate.
  if (!has(sheets[0], "key star")) yield "the plate isn't all on the first sheet";
  if (!has(sheets[1], rows[0])) yield "the index has no stars on its first sheet";
}

function* faultsOfTheDuck(sheets, { rows }, legend) {
  const texts = [...rows, ...legend.split(/\s+/)].map(squeezed);
  if (rows.length !== 118 || !sheets.some((sheet) => texts.every((text) => sheet.includes(text)))) {
    yield "the Duck's legend and its 118 stars don't share a sheet";
  }
}

await withBrowser(process.env.SITE, async (visit) => {
  for (const atlas of suites[process.argv[2]]) {
    const page = await open(visit, atlas);
    if (atlas.drawings) await page.evaluate(`document.querySelector(".toolbar .primary").click()`);
    const chapters = await chaptersOf(page);
    const rows = chapters.flatMap((chapter) => chapter.rows);
    const fewest = atlas.prints_faint_stars === false ? atlas.density / 4 : atlas.density;
    if (rows.length < fewest) throw new Error(`the index has only ${rows.length} rows`);
    const words = Object.values(atlas.legends ?? {}).flatMap((legend) => legend.split(/\s+/));
    for (const { keys } of atlas.drawings ?? []) words.push(...keys.map((key) => key.part));
    for (const name of atlas.papers ?? Object.keys(papers)) {
      const sheets = sheetsOf(await print(page, papers[name]));
      const faults = [...faultsIn(sheets, chapters, words)];
      if (atlas.duck_shares_a_sheet_on?.includes(name)) {
        faults.push(...faultsOfTheDuck(sheets, chapters[0], atlas.legends.duck));
      }
      for (const fault of faults) {
        console.log(`${atlas.chosen.length} of the kit, at ${atlas.density}, on ${name}: ${fault}`);
        process.exitCode = 1;
      }
    }
  }
});
