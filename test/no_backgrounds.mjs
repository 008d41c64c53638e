#!/usr/bin/env node
// Browsers leave backgrounds off the paper, so nothing on the printout may be drawn with one. A page
// test can't read styles, so this asks Chromium about the built site.
import { spawn, spawnSync } from "node:child_process";
import { once } from "node:events";
import { mkdtempSync, readFileSync, rmSync, writeFileSync } from "node:fs";
import { createServer } from "node:http";
import { tmpdir } from "node:os";
import { extname, join } from "node:path";

// This runs in the page. With two cards, the sample has misses, so every part of the printout shows.
async function backgrounds() {
  const found = async selector => {
    while (!document.querySelector(selector)) await new Promise(done => setTimeout(done, 50));
    return document.querySelector(selector);
  };

  const isPaper = color =>
    color == "rgba(0, 0, 0, 0)" || color.match(/[\d.]+/g).slice(0, 3).every(part => part >= 245);

  const cards = await found(".panel select:has(option[value='8'])");
  cards.value = "2";
  cards.dispatchEvent(new Event("change", { bubbles: true }));
  await found(".printout .hatching");
  return [...document.querySelectorAll(".printout, .printout *")].flatMap(element =>
    [null, "::before", "::after"]
      .map(part => getComputedStyle(element, part))
      .filter(it => it.backgroundImage != "none" || !isPaper(it.backgroundColor))
      .map(it => `${element.cloneNode().outerHTML} has the background ${it.background}`));
}

const { CHROME, CHROME_PATH, SITE, SKIP_FILE } = process.env;
const program = [CHROME, CHROME_PATH, "chromium", "chromium-browser", "google-chrome"]
  .find(name => name && spawnSync(name, ["--version"]).status === 0);
if (!program) {
  writeFileSync(SKIP_FILE, "Chromium wasn't found.");
  process.exit(0);
}

const types = { ".html": "text/html", ".css": "text/css", ".js": "text/javascript", ".svg": "image/svg+xml", ".wasm": "application/wasm" };
const server = createServer((request, response) => {
  const path = new URL(request.url, "http://127.0.0.1").pathname.replace(/\/$/, "/index.html");
  try {
    const body = readFileSync(join(SITE, path));
    response.writeHead(200, { "content-type": types[extname(path)] ?? "text/plain" }).end(body);
  } catch {
    response.writeHead(404).end();
  }
}).listen(0, "127.0.0.1");
await once(server, "listening");

const profile = mkdtempSync(join(tmpdir(), "printout-"));
const browser = spawn(
  program,
  ["--headless", "--no-sandbox", "--remote-debugging-pipe", `--user-data-dir=${profile}`],
  { stdio: ["ignore", "ignore", "ignore", "pipe", "pipe"], timeout: 120_000 },
);
const closed = once(browser, "close").then(() => {
  server.close();
  rmSync(profile, { recursive: true, force: true, maxRetries: 5 });
});

// Each message of the DevTools protocol ends with a zero byte. A reply has an id, and an event a name.
const waiting = new Map();
let unread = "", lastId = 0;
browser.stdio[4].setEncoding("utf8").on("data", chunk => {
  const messages = (unread + chunk).split("\0");
  unread = messages.pop();
  for (const message of messages.map(text => JSON.parse(text))) {
    waiting.get(message.id ?? message.method)?.(message.result);
  }
});
const heard = name => new Promise(done => waiting.set(name, done));

function send(method, params, sessionId) {
  browser.stdio[3].write(JSON.stringify({ id: ++lastId, method, params, sessionId }) + "\0");
  return heard(lastId);
}

const { targetId } = await send("Target.createTarget", { url: "about:blank" });
const { sessionId } = await send("Target.attachToTarget", { targetId, flatten: true });
await send("Page.enable", {}, sessionId);
await send("Emulation.setEmulatedMedia", { media: "print" }, sessionId);
await Promise.all([
  heard("Page.loadEventFired"),
  send("Page.navigate", { url: `http://127.0.0.1:${server.address().port}/` }, sessionId),
]);
const question = { expression: `(${backgrounds})()`, awaitPromise: true, returnByValue: true };
const { result } = await send("Runtime.evaluate", question, sessionId);
send("Browser.close");
await closed;
for (const problem of result.value) console.error(problem);
process.exitCode = result.value.length == 0 ? 0 : 1;
