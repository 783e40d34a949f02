// Drawings and steps for the scripts that use the built page as she would.
import { setTimeout as sleep } from "node:timers/promises";
import { linkTo } from "../common/links.mjs";

export const raven = {
  name: "The Raven",
  latin: "Corvus",
  strokes: [{ tint: "indigo", marks: [[50, 300], [280, 150], [500, 380], [950, 600], [500, 850], [250, 500]] }],
  keys: [[50, 300], [280, 150], [950, 600], [500, 850], [500, 500]].map((at) => ({ at })),
};

// A square whose middle is blacked in by zigzag lines.
export function well(lines = 48) {
  const corners = [[50, 50], [950, 50], [950, 950], [50, 950]];
  const zigzag = (_, line) => ({
    marks: Array.from({ length: 200 }, (_, i) => [i % 2 ? 650 : 350, 350 + Math.round(1.4 * i) + (line % 20)]),
  });
  return {
    name: "The Well",
    latin: "Puteus",
    strokes: [{ tint: "indigo", marks: corners }, ...Array.from({ length: lines }, zigzag)],
    keys: corners.map((at) => ({ at })),
  };
}

export const open = (visit, record, drawings) => visit(linkTo(record, drawings, { title: "Trial" }), "Trial");

// A script that clicks an element.
export const click = (selector) =>
  `document.querySelector("${selector}").dispatchEvent(new MouseEvent("click", { bubbles: true }))`;

export const tile = (slug) => `.tile[data-figure=${slug}]`;

// A script that replaces what's in a field.
export const type = (selector, text) => `{
  const field = document.querySelector("${selector}");
  field.value = "${text}";
  field.dispatchEvent(new InputEvent("input", { bubbles: true }));
}`;

// A page that's being reloaded can't be asked, so a failure counts as a no.
export async function until(what, condition) {
  for (let tries = 0; !(await condition().catch(() => false)); tries++) {
    if (tries === 600) throw new Error(`it never happened that ${what}`);
    await sleep(100);
  }
}

export async function reload(page, first = "") {
  await page.evaluate(`${first}; window.isOld = true; location.reload()`);
  await until("the page was reloaded", () => page.evaluate(`!window.isOld && !!document.querySelector(".plate")`));
}

// Opens the board and draws a figure of one shape with the mouse, without saving.
export async function draw(page, { name, latin, strokes: [{ tint, marks }], keys }) {
  await page.command("Emulation.setDeviceMetricsOverride", { width: 1280, height: 800, deviceScaleFactor: 1, mobile: false });
  await page.command("Page.bringToFront");
  await page.evaluate(click(".draw"));
  await until("the board was open", () => page.evaluate(`document.querySelector(".board").getAnimations().length === 0`));
  const box = await page.evaluate(`document.querySelector(".slate").getBoundingClientRect().toJSON()`);
  const mouse = (type, [x, y]) => {
    const at = { x: box.x + (box.width * x) / 1000, y: box.y + (box.height * y) / 1000 };
    return page.command("Input.dispatchMouseEvent", { type, ...at, button: "left", buttons: 1, clickCount: 1 });
  };

  async function trace(path) {
    await mouse("mousePressed", path[0]);
    for (const at of path.slice(1)) await mouse("mouseMoved", at);
    await mouse("mouseReleased", path.at(-1));
  }

  await page.evaluate(click(`.tints [aria-label=${tint}]`));
  await trace(marks);
  await page.evaluate(`[...document.querySelectorAll(".board button")].find(it => it.textContent === "Key points").click()`);
  for (const { at } of keys) await trace([at]);
  await page.evaluate(type(".words label:nth-of-type(1) input", name));
  await page.evaluate(type(".words label:nth-of-type(2) input", latin));
}

export async function saveBoard(page) {
  await page.evaluate(click(".board .primary"));
  await until("the board closed", async () => (await page.texts(".board")).length === 0);
}
