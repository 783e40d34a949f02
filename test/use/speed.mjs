// Times the built page's searches for drawings that are hard to place.
import { withBrowser } from "../common/browser.mjs";
import { opening } from "../common/links.mjs";
import { click, open, tile, well } from "./page.mjs";

const most_ms = 5000;

// The time runs until the page has been drawn again.
async function time(what, page, selector) {
  const timed = page.evaluate(`(async () => {
    const start = performance.now();
    ${click(selector)};
    await new Promise(requestAnimationFrame);
    await new Promise((resolve) => setTimeout(resolve));
    return performance.now() - start;
  })()`);
  const ms = await Promise.race([timed, new Promise((resolve) => setTimeout(resolve, 2 * most_ms).unref())]);
  if (!(ms < most_ms)) throw new Error(`${what} took over ${most_ms} ms`);
  console.log(`${what}: ${Math.round(ms)} ms`);

  const chosen = await page.texts(".own-tile .tile[aria-pressed=true]");
  const seenTo = await page.texts(".plate .figure[data-figure^=own], .own-tile .unplaced");
  if (chosen.length === 0 || seenTo.length !== chosen.length) throw new Error(`${what} left a figure unmarked`);
}

const among = (chosen) => ({ ...opening, chosen });

// A box, a kite or a sliver, with any amount of shading, and key points at its corners or in a huddle.
function shaded(seed) {
  let state = 7919 * (seed + 1);
  const below = (n) => (state = (state * 48271) % 2147483647) % n;
  const near = (at, by) => at.map((it) => Math.min(1000, Math.max(0, it - by + below(2 * by + 1))));
  const corners = [
    [[50, 50], [950, 50], [950, 950], [50, 950]],
    [[500, 50], [950, 400], [500, 950], [50, 400]],
    [[50, 400], [950, 400], [950, 600], [50, 600]],
  ][below(3)].map((at) => near(at, 15));
  const huddle = [[400, 400], [500, 400], [500, 500], [400, 500]].map((at) => near(at, 20));
  const [lines, spread] = [20 + below(40), 60 + below(120)];
  const shading = Array.from({ length: lines }, () => ({
    tint: below(2) ? "rust" : undefined,
    marks: Array.from({ length: 200 }, (_, i) => near([i % 2 ? 500 - spread : 500 + spread, 500], 80)),
  }));
  return {
    name: `Shade ${seed}`,
    latin: `Umbra ${seed}`,
    strokes: shading.toSpliced(below(lines + 1), 0, { tint: "teal", marks: corners }),
    keys: (below(4) ? corners : huddle).map((at) => ({ at })),
  };
}

async function timeTheWell(visit) {
  // It has no place as yet, and becomes the Well when its fifth key point is removed on the board.
  const draft = { ...well(), keys: [...well().keys, { at: [500, 200] }] };
  const page = await open(visit, among(["duck", "egg", "ladle", { own: 0 }]), [draft]);
  await page.evaluate(click("[aria-label='Redraw The Well']"));
  await page.evaluate(click("[aria-label='Remove point 5']"));
  await time("saving the Well", page, ".board .primary");
  for (let press = 0; press < 3; press++) await time("searching again", page, ".toolbar .primary");

  for (const lines of [40, 48, 59]) {
    await time(`choosing the Well of ${lines} lines`, await open(visit, among([]), [well(lines)]), tile("own-0"));
  }
}

// The more stars there are and the easier the limit, the more places there are to turn down.
async function timeAnyDrawings(visit) {
  for (const [sky, count] of [0, 5, 14].entries()) {
    const record = { ...among(opening.chosen.slice(0, count)), limit: 30, recipe: { ...opening.recipe, density: 2400 } };
    const drawings = Array.from({ length: 8 }, (_, i) => shaded(8 * sky + i));
    const page = await open(visit, record, drawings);
    for (const [id, { name }] of drawings.entries()) {
      await time(`choosing ${name} among ${count}`, page, tile(`own-${id}`));
      await time("searching again", page, ".toolbar .primary");
      await page.evaluate(click(tile(`own-${id}`)));
    }
  }
}

await withBrowser(process.env.SITE, { well: timeTheWell, any: timeAnyDrawings }[process.argv[2]]);
