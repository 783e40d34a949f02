// A page test's browser always takes what's copied, so it can't show a refusal.
import assert from "node:assert/strict";
import { withBrowser } from "../common/browser.mjs";
import { opening } from "../common/links.mjs";
import { click, open, until } from "./page.mjs";

await withBrowser(process.env.SITE, async (visit) => {
  const page = await open(visit, opening, []);
  await page.evaluate(`Clipboard.prototype.writeText = () => Promise.reject(new DOMException("", "NotAllowedError"))`);
  await page.evaluate(click("[aria-label='Copy link']"));
  await until("there was a notice", async () => (await page.texts(".toast")).length > 0);
  assert.deepEqual(await page.texts(".toast > :not(button, :empty)"), ["This browser wouldn’t copy the link."]);
});
