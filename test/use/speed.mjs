// Times the built page's searches for drawings that are hard to place.
import { withBrowser } from "../paper/printer.mjs";
import { click, open, opening, tile, well } from "./page.mjs";

const most_ms = 5000;

// The time runs until the page has been drawn again.
async function time(what, page, selector) {
  const timed = page.evaluate(`(async () => {
    const start = performance.now();
    ${click(selector)};
    await new Promise(requestAnimationFrame);
    await new Promise((resolve) => setTimeout(resolve));
    return performance.now() - start;
  })()`);
  const ms = await Promise.race([timed, new Promise((resolve) => setTimeout(resolve, 2 * most_ms).unref())]);
  if (!(ms < most_ms)) throw new Error(`${what} took over ${most_ms} ms`);
  console.log(`${what}: ${Math.round(ms)} ms`);

  const chosen = await page.texts(".own-tile .tile[aria-pressed=true]");
  const seenTo = await page.texts(".plate .figure[data-figure^=own], .own-tile .unplaced");
  if (chosen.length === 0 || seenTo.length !== chosen.length) throw new Error(`${what} left a figure unmarked`);
}

const among = (chosen) => ({ ...opening, chosen });

await withBrowser(process.env.SITE, async (visit) => {
  // It has no place as yet, and becomes the Well when its fifth key point is removed on the board.
  const draft = { ...well(), keys: [...well().keys, { at: [500, 200] }] };
  const page = await open(visit, among(["duck", "egg", "ladle", { own: 0 }]), [draft]);
  await page.evaluate(click("[aria-label='Redraw The Well']"));
  await page.evaluate(click("[aria-label='Remove point 5']"));
  await time("saving the Well", page, ".board .primary");
  for (let press = 0; press < 3; press++) await time("searching again", page, ".toolbar .primary");

  for (const lines of [40, 48, 59]) {
    await time(`choosing the Well of ${lines} lines`, await open(visit, among([]), [well(lines)]), tile("own-0"));
  }
});
