// Serves the built site and this folder on the loopback address, and opens it in a headless Chromium.
import { spawn } from "node:child_process";
import { once } from "node:events";
import { existsSync, mkdtempSync, readFileSync, rmSync, writeFileSync } from "node:fs";
import { createServer } from "node:http";
import { tmpdir } from "node:os";
import { delimiter, dirname, extname, join } from "node:path";

const types = { ".html": "text/html", ".js": "text/javascript", ".mjs": "text/javascript" };

function findChromium() {
  const names = ["chromium", "chromium-browser", "google-chrome", "chrome-headless-shell"];
  const onPath = process.env.PATH.split(delimiter).flatMap((dir) => names.map((n) => join(dir, n)));
  return [process.env.CHROME_PATH, process.env.CHROME, ...onPath].find((p) => p && existsSync(p));
}

async function serve(site) {
  const server = createServer((request, response) => {
    const { pathname } = new URL(request.url, "http://localhost");
    const top = pathname.startsWith("/support/") ? dirname(import.meta.dirname) : site;
    const file = join(top, pathname === "/" ? "index.html" : pathname);
    if (!existsSync(file)) return response.writeHead(404).end();
    response.writeHead(200, { "content-type": types[extname(file)] ?? "application/octet-stream" });
    response.end(readFileSync(file));
  });
  await once(server.listen(0, "127.0.0.1"), "listening");
  return server;
}

// Returns a function that makes a call of the DevTools protocol, over Chromium's pipes.
function devTools(browser) {
  const waiting = new Map();
  let unread = "";
  browser.stdio[4].on("data", (chunk) => {
    const messages = (unread + chunk).split("\0");
    unread = messages.pop();
    for (const message of messages.map((text) => JSON.parse(text))) waiting.get(message.id)?.(message);
  });

  return (method, params = {}, sessionId) =>
    new Promise((resolve, reject) => {
      const id = waiting.size + 1;
      waiting.set(id, ({ result, error }) => (error ? reject(new Error(error.message)) : resolve(result)));
      browser.stdio[3].write(JSON.stringify({ id, method, params, sessionId }) + "\0");
    });
}

// Runs `preload` before the page's own script, and then gives `use` a way to send the page DevTools'
// commands. With no Chromium, the script is skipped.
export async function withChromium(preload, use) {
  const chromium = findChromium();
  if (!chromium) return writeFileSync(process.env.SKIP_FILE, "There's no Chromium.");

  const server = await serve(process.env.SITE);
  const profile = mkdtempSync(join(tmpdir(), "guitar-"));
  const flags = ["--headless", "--no-sandbox", "--mute-audio", "--remote-debugging-pipe"];
  const browser = spawn(chromium, [...flags, `--user-data-dir=${profile}`], {
    stdio: ["ignore", "ignore", "ignore", "pipe", "pipe"],
    timeout: 120_000,
  });
  const exited = once(browser, "exit");
  const call = devTools(browser);

  try {
    const { targetId } = await call("Target.createTarget", { url: "about:blank" });
    const { sessionId } = await call("Target.attachToTarget", { targetId, flatten: true });
    const send = (method, params) => call(method, params, sessionId);
    await send("Page.enable");
    await send("Page.addScriptToEvaluateOnNewDocument", { source: `(${preload})()` });
    await send("Page.navigate", { url: `http://127.0.0.1:${server.address().port}/` });
    await use(send);
  } finally {
    call("Browser.close");
    await exited;
    server.close();
    rmSync(profile, { recursive: true, force: true, maxRetries: 5 });
  }
}
