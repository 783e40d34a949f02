// Two real tabs, of which the first is busy. A page test's tabs take turns, so they can't show this.
import assert from "node:assert/strict";
import { withBrowser } from "../common/browser.mjs";
import { opening } from "../common/links.mjs";
import { click, draw, open, raven, reload, saveBoard, tile, type, until, well } from "./page.mjs";

const isSaved = (page, words) =>
  page.evaluate(`Object.values(localStorage).some(text => text.includes('${words}'))`);

const hasSaidSo = async (page) => (await page.texts(".toasts")).join().includes("wasn’t made");

async function sightOf(page) {
  return {
    own: await page.texts(".own-tile .tile[aria-pressed=true]"),
    locked: await page.texts(".tile:has(.locked)"),
  };
}

await withBrowser(process.env.SITE, async (visit) => {
  const first = await open(visit, opening, [well()]);
  await until("the link was saved", () => isSaved(first, "Puteus"));
  const second = await first.openAnother();
  await draw(second, raven);
  await first.stall(click(tile("own-0")), async () => {
    await saveBoard(second);
    await second.evaluate(click(".label[data-figure=duck] .padlock"));
    await until("the lock was saved", () => isSaved(second, `"is_locked":true`));
  });

  await until("the first tab was at rest", async () => (await hasSaidSo(first)) || !(await isSaved(first, "Corvus")));
  assert.ok(await isSaved(first, "Corvus"), "the Raven was erased");
  for (const page of [first, second]) {
    assert.deepEqual(await sightOf(page), { own: ["Raven"], locked: ["Duck"] });
    await reload(page);
    assert.deepEqual(await sightOf(page), { own: ["Raven"], locked: ["Duck"] });
  }

  // Keys that were pressed during a search are heard before the other tab is.
  await first.stall(type("[data-figure=egg] textarea", "It cracked."), async () => {
    await second.evaluate(type("[data-figure=duck] textarea", "She sneezed."));
    await until("the Duck's legend was saved", () => isSaved(second, "She sneezed."));
  });

  await until("the Egg's legend was saved", () => isSaved(second, "It cracked."));
  assert.ok(await isSaved(second, "She sneezed."), "the Duck's legend was erased");

  // A save waits its turn, but not if the page is left first.
  await first.evaluate(`window.setTimeout = () => 0`);
  await reload(first, click(tile("own-0")));
  assert.deepEqual(await sightOf(first), { own: ["Well", "Raven"], locked: ["Duck"] });
});
