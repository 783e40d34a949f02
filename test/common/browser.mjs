// Serves the built site, and has Chromium open it and run scripts in it.
import { spawn } from "node:child_process";
import { once } from "node:events";
import { mkdtemp, readFile, rm } from "node:fs/promises";
import { createServer } from "node:http";
import { tmpdir } from "node:os";
import { extname, join } from "node:path";
import { setTimeout as sleep } from "node:timers/promises";

const contentTypes = { ".html": "text/html", ".css": "text/css", ".js": "text/javascript" };

async function serve(site) {
  const server = createServer(async (request, response) => {
    const { pathname } = new URL(request.url, "http://site");
    if (pathname === "/stall") return server.emit("stall", response);
    const file = join(site, pathname === "/" ? "index.html" : pathname);
    const body = await readFile(file).catch(() => null);
    response.writeHead(body ? 200 : 404, { "content-type": contentTypes[extname(file)] ?? "" });
    response.end(body);
  });
  await once(server.listen(0, "127.0.0.1"), "listening");
  return server;
}

// Chromium takes DevTools commands on one pipe and answers on another, and quits if they close.
function launch(profile) {
  const chromium = spawn(
    process.env.CHROME_PATH ?? "chromium",
    ["--headless", "--no-sandbox", "--remote-debugging-pipe", `--user-data-dir=${profile}`],
    { stdio: ["ignore", "ignore", "ignore", "pipe", "pipe"] },
  );
  const waiting = [];
  let unread = "";
  chromium.stdio[4].setEncoding("utf8").on("data", (text) => {
    const messages = (unread + text).split("\0");
    unread = messages.pop();
    for (const message of messages.map((json) => JSON.parse(json))) waiting[message.id]?.(message);
  });

  async function send(method, params, sessionId) {
    const { result, error } = await new Promise((resolve) => {
      const id = waiting.push(resolve) - 1;
      chromium.stdio[3].write(JSON.stringify({ id, method, params, sessionId }) + "\0");
    });
    if (error) throw new Error(`${method}: ${error.message}`);
    return result;
  }

  return { send, closed: once(chromium, "close") };
}

// Opens an address, and waits until the page has drawn this text. It's a first visit, unless it
// shares another tab's `context`.
async function visit(send, server, url, text, context) {
  context ??= await send("Target.createBrowserContext");
  const { targetId } = await send("Target.createTarget", { url, ...context });
  const { sessionId } = await send("Target.attachToTarget", { targetId, flatten: true });
  const command = (method, params) => send(method, params, sessionId);
  const evaluate = async (expression) =>
    (await command("Runtime.evaluate", { expression, returnByValue: true, awaitPromise: true })).result.value;
  const texts = (selector) =>
    evaluate(`[...document.querySelectorAll("${selector}")].map(it => it.textContent)`);

  for (let tries = 0; !(await texts("body"))?.[0]?.includes(text); tries++) {
    if (tries === 600) throw new Error(`the page never showed ${text}`);
    await sleep(100);
  }

  // Runs a script as if it were so slow that the page could hear nothing until `meanwhile` was done.
  async function stall(script, meanwhile) {
    const stalled = once(server, "stall");
    const ran = evaluate(`{
      const request = new XMLHttpRequest();
      request.open("GET", "/stall", false);
      request.send();
      ${script};
    }`);
    const [response] = await stalled;
    await meanwhile().finally(() => response.end());
    await ran;
  }

  const openAnother = () => visit(send, server, url.split("#")[0], text, context);
  return { command, evaluate, texts, stall, openAnother };
}

export async function withBrowser(site, use) {
  const server = await serve(site);
  const profile = await mkdtemp(join(tmpdir(), "atlas-"));
  const { send, closed } = launch(profile);
  try {
    await use((path, text) => visit(send, server, `http://127.0.0.1:${server.address().port}${path}`, text));
  } finally {
    await send("Browser.close");
    await closed;
    server.close();
    await rm(profile, { recursive: true, maxRetries: 10 });
  }
}
