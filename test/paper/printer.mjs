// Serves the built site, and has Chromium print it to a PDF.
import { spawn } from "node:child_process";
import { once } from "node:events";
import { mkdtemp, readFile, rm } from "node:fs/promises";
import { createServer } from "node:http";
import { tmpdir } from "node:os";
import { extname, join } from "node:path";
import { setTimeout as sleep } from "node:timers/promises";

const contentTypes = { ".html": "text/html", ".css": "text/css", ".js": "text/javascript" };

async function serve(site) {
  const server = createServer(async (request, response) => {
    const { pathname } = new URL(request.url, "http://site");
    const file = join(site, pathname === "/" ? "index.html" : pathname);
    const body = await readFile(file).catch(() => null);
    response.writeHead(body ? 200 : 404, { "content-type": contentTypes[extname(file)] ?? "" });
    response.end(body);
  });
  await once(server.listen(0, "127.0.0.1"), "listening");
  return server;
}

// Chromium takes DevTools commands on one pipe and answers on another, and quits if they close.
function launch(profile) {
  const chromium = spawn(
    process.env.CHROME_PATH ?? "chromium",
    ["--headless", "--no-sandbox", "--remote-debugging-pipe", `--user-data-dir=${profile}`],
    { stdio: ["ignore", "ignore", "ignore", "pipe", "pipe"] },
  );
  const waiting = [];
  let unread = "";
  chromium.stdio[4].setEncoding("utf8").on("data", (text) => {
    const messages = (unread + text).split("\0");
    unread = messages.pop();
    for (const message of messages.map((json) => JSON.parse(json))) waiting[message.id]?.(message);
  });

  async function send(method, params, sessionId) {
    const { result, error } = await new Promise((resolve) => {
      const id = waiting.push(resolve) - 1;
      chromium.stdio[3].write(JSON.stringify({ id, method, params, sessionId }) + "\0");
    });
    if (error) throw new Error(`${method}: ${error.message}`);
    return result;
  }

  return { send, closed: once(chromium, "close") };
}

// Opens an address as a first visit would, and waits until the page has drawn this text.
async function visit(send, url, text) {
  const context = await send("Target.createBrowserContext");
  const { targetId } = await send("Target.createTarget", { url, ...context });
  const { sessionId } = await send("Target.attachToTarget", { targetId, flatten: true });
  const evaluate = async (expression) =>
    (await send("Runtime.evaluate", { expression, returnByValue: true }, sessionId)).result.value;
  const texts = (selector) =>
    evaluate(`[...document.querySelectorAll("${selector}")].map(it => it.textContent)`);

  for (let tries = 0; !(await texts("body"))?.[0]?.includes(text); tries++) {
    if (tries === 600) throw new Error(`the page never showed ${text}`);
    await sleep(100);
  }

  // A paper's sides are in inches.
  async function print([paperWidth, paperHeight]) {
    const settings = { paperWidth, paperHeight, landscape: true };
    return Buffer.from((await send("Page.printToPDF", settings, sessionId)).data, "base64");
  }

  return { evaluate, texts, print };
}

export async function withBrowser(site, use) {
  const server = await serve(site);
  const profile = await mkdtemp(join(tmpdir(), "atlas-"));
  const { send, closed } = launch(profile);
  try {
    await use((path, text) => visit(send, `http://127.0.0.1:${server.address().port}${path}`, text));
  } finally {
    await send("Browser.close");
    await closed;
    server.close();
    await rm(profile, { recursive: true, maxRetries: 10 });
  }
}
