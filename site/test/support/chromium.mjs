// Serves the built page, and drives it in Chromium, for what a page test can't see or do.
import assert from "node:assert/strict";
import { spawn } from "node:child_process";
import { once } from "node:events";
import { existsSync, mkdtempSync, readFileSync, rmSync } from "node:fs";
import { createServer } from "node:http";
import { tmpdir } from "node:os";
import { extname, join } from "node:path";

const types = { ".html": "text/html", ".js": "text/javascript", ".css": "text/css" };
const server = createServer((request, response) => {
  const file = join(process.env.SITE, request.url === "/" ? "index.html" : request.url);
  if (!existsSync(file)) return response.writeHead(404).end();
  response.writeHead(200, { "content-type": types[extname(file)] ?? "application/octet-stream" });
  response.end(readFileSync(file));
}).listen(0, "127.0.0.1");
await once(server, "listening");
const address = `http://127.0.0.1:${server.address().port}`;

// Chromium keeps its sandbox, unless whoever runs this has turned that off for the page tests.
const sandbox = process.env.STET_NO_BROWSER_SANDBOX === "1" ? ["--no-sandbox"] : [];
const profile = mkdtempSync(join(tmpdir(), "mandate-"));
const chromium = spawn(
  process.env.CHROME_PATH || "chromium",
  ["--headless", ...sandbox, "--remote-debugging-pipe", `--user-data-dir=${profile}`],
  { stdio: ["ignore", "ignore", "pipe", "pipe", "pipe"] },
);

const waiting = new Map();
let unread = "", lastId = 0, sessionId;
chromium.stdio[4].setEncoding("utf8").on("data", (chunk) => {
  const messages = (unread + chunk).split("\0");
  unread = messages.pop();
  for (const text of messages) {
    const message = JSON.parse(text);
    waiting.get(message.id)?.(message);
  }
});

export async function send(method, params = {}) {
  const id = ++lastId;
  chromium.stdio[3].write(JSON.stringify({ id, method, params, sessionId }) + "\0");
  const { result, error } = await new Promise((resolve) => waiting.set(id, resolve));
  assert(!error, `${method}: ${error?.message}`);
  return result;
}

// Runs a function in the page until it gives a true value, and returns that.
export async function inPage(run, argument) {
  const expression = `(${run})(${JSON.stringify(argument)})`;
  for (let tries = 0; tries < 300; tries++) {
    const { result } = await send("Runtime.evaluate", { expression, returnByValue: true });
    if (result.value) return result.value;
    await new Promise((resolve) => setTimeout(resolve, 100));
  }
  assert.fail(`the page never did this: ${expression}`);
}

export const click = (label) => inPage((label) => {
  const buttons = [...document.querySelectorAll("button")];
  const button = buttons.find((it) => it.innerText.endsWith(label));
  button?.click();
  return button !== undefined;
}, label);

export const press = (selector) => inPage((selector) => {
  const found = document.querySelector(selector);
  found?.click();
  return found !== null;
}, selector);

// Types over what's in a field.
export async function type(selector, text) {
  await inPage((selector) => !document.querySelector(selector).focus(), selector);
  await inPage(() => !document.activeElement.select());
  await send("Input.insertText", { text });
}

export async function nextFrame() {
  const expression = "new Promise(requestAnimationFrame)";
  await send("Runtime.evaluate", { expression, awaitPromise: true });
}

export async function open(draft) {
  await inPage(
    (text) => window.isOld = !localStorage.setItem("mandate", text),
    JSON.stringify(draft),
  );
  await send("Page.navigate", { url: `${address}/index.html` });
  await inPage(() => !window.isOld && document.querySelector("main") !== null);
}

// Opens the page, runs `check` on it, and leaves nothing running.
export async function run(check) {
  const limit = setTimeout(() => chromium.kill("SIGKILL"), 300_000);

  // Chromium's helpers share its standard error, so this waits until they've left the profile too.
  chromium.stderr.resume();
  const exited = once(chromium, "close");

  async function start() {
    const { targetId } = await send("Target.createTarget", { url: "about:blank" });
    ({ sessionId } = await send("Target.attachToTarget", { targetId, flatten: true }));
    await send("Page.navigate", { url: `${address}/` });
    await inPage(() => document.querySelector("main") !== null);
    await check();
  }

  try {
    await Promise.race([start(), exited.then(() => assert.fail("Chromium ended or timed out"))]);
  } finally {
    clearTimeout(limit);
    chromium.kill();
    await exited;
    server.close();
    rmSync(profile, { recursive: true, force: true, maxRetries: 5 });
  }
}
