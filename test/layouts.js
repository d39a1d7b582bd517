#!/usr/bin/env node
// Plays the built page in Chromium with other keyboard layouts. This is a script because a page
// test can't press a key that types another letter than it does on a US keyboard.
const { deepEqual } = require("node:assert/strict");
const { spawn } = require("node:child_process");
const { once } = require("node:events");
const fs = require("node:fs");
const { createServer } = require("node:http");
const { tmpdir } = require("node:os");
const { extname, join } = require("node:path");

// A key's place, what it types, and what it should do during a run.
const cases = [
  ["KeyR", "к", "restart"], // Russian
  ["KeyP", "з", "pause"],
  ["KeyG", "п", "ghosts"],
  ["KeyM", "ь", "sound"],
  ["KeyS", "ы", "jar"],
  ["KeyH", "р", "nothing"],
  ["KeyR", "p", "pause"], // Dvorak
  ["KeyO", "r", "restart"],
  ["KeyP", "l", "nothing"],
  ["Semicolon", "s", "nothing"],
  ["KeyS", "r", "jar"], // Colemak
];

const types = { ".html": "text/html", ".js": "text/javascript", ".svg": "image/svg+xml" };
const server = createServer((request, response) => {
  const file = join(process.env.SITE, request.url === "/" ? "index.html" : request.url);
  if (!fs.existsSync(file)) return response.writeHead(404).end();
  response.writeHead(200, { "content-type": types[extname(file)] }).end(fs.readFileSync(file));
}).listen(0, "127.0.0.1");

const profile = fs.mkdtempSync(join(tmpdir(), "layouts-"));
const flags = ["--headless", "--remote-debugging-pipe", `--user-data-dir=${profile}`];
if (process.env.STET_NO_BROWSER_SANDBOX === "1") flags.push("--no-sandbox");
const chromium = spawn(process.env.CHROME_PATH ?? "chromium", flags, {
  stdio: ["ignore", "ignore", "ignore", "pipe", "pipe"],
  timeout: 120_000,
});

// Chromium's DevTools protocol is JSON, with a zero byte after each message.
const waiting = [];
let unread = "", sessionId;
chromium.stdio[4].setEncoding("utf8").on("data", text => {
  const messages = (unread + text).split("\0");
  unread = messages.pop();
  for (const { id, result } of messages.map(it => JSON.parse(it))) waiting[id]?.(result);
}).on("close", () => server.close());

function send(method, params) {
  return new Promise(resolve => {
    const id = waiting.push(resolve) - 1;
    chromium.stdio[3].write(JSON.stringify({ id, method, params, sessionId }) + "\0");
  });
}

// Asks the page a question after its next frame.
async function ask(question) {
  const expression = `new Promise(requestAnimationFrame).then(${question})`;
  const answer = await send("Runtime.evaluate", { expression, awaitPromise: true, returnByValue: true });
  return answer?.result.value;
}

async function until(question) {
  while (!(await ask(question)));
}

async function press(code, key) {
  for (const type of ["keyDown", "keyUp"]) await send("Input.dispatchKeyEvent", { type, code, key });
}

// Each of these changes when the key of that name is obeyed.
const signs = () => ({
  restart: document.querySelector("[role=timer]").textContent === "0.00",
  pause: document.querySelector("dialog") !== null,
  jar: document.querySelector(".jar").textContent,
  ghosts: JSON.parse(localStorage.preferences ?? "{}").shows_ghosts ?? true,
  sound: JSON.parse(localStorage.preferences ?? "{}").plays_sound ?? true,
});

async function effectOf(code, key) {
  await press("KeyR", "r");
  await until(() => document.querySelector("[role=timer]")?.textContent === "0.00");
  await press("Space", " ");
  await until(() => document.querySelector("[role=timer]").textContent > 0);
  const before = await ask(signs);
  await press(code, key);
  const after = await ask(signs);
  return Object.keys(after).filter(name => after[name] !== before[name]).join() || "nothing";
}

async function main() {
  await once(server, "listening");
  const url = `http://127.0.0.1:${server.address().port}/`;
  const { targetId } = await send("Target.createTarget", { url });
  ({ sessionId } = await send("Target.attachToTarget", { targetId, flatten: true }));
  await until(() => document.querySelector(".menu") !== null);
  const found = [];
  for (const [code, key] of cases) found.push([code, key, await effectOf(code, key)]);
  deepEqual(found, cases);
  process.exitCode = 0;
}

// If Chromium ends early, the script does too, and that's a failure.
process.exitCode = 1;
main().finally(async () => {
  sessionId = undefined;
  send("Browser.close");
  await once(chromium, "close");
  fs.rmSync(profile, { recursive: true, maxRetries: 5 });
});
