#!/usr/bin/env node
// When the browser's graphics restart, every canvas is wiped. The whole page has to come back by
// itself, pixel for pixel. No page test can cause that, so this crashes Chromium's GPU process.
import { spawn } from "node:child_process";
import { once } from "node:events";
import fs from "node:fs";
import http from "node:http";
import os from "node:os";
import path from "node:path";
import { setTimeout as sleep } from "node:timers/promises";

const { SITE, CHROME, CHROME_PATH } = process.env;
const types = { ".html": "text/html", ".js": "text/javascript", ".css": "text/css" };

const server = http.createServer((request, response) => {
  const file = path.join(SITE, request.url === "/" ? "index.html" : request.url);
  if (!fs.existsSync(file)) return response.writeHead(404).end();
  response.writeHead(200, { "content-type": types[path.extname(file)] ?? "text/plain" });
  response.end(fs.readFileSync(file));
}).listen(0, "127.0.0.1");
await once(server, "listening");

// The canvas goes on a GPU that's drawn in software, so that any machine has one to lose.
// Chromium's sandbox won't start as root, and it opens only this game.
const flags = [
  "--headless", "--no-sandbox", "--remote-debugging-pipe",
  "--enable-gpu", "--use-angle=swiftshader", "--enable-unsafe-swiftshader",
  "--ignore-gpu-blocklist", "--enable-gpu-rasterization",
];
const profile = fs.mkdtempSync(path.join(os.tmpdir(), "acacia-"));
const chromium = spawn(
  CHROME_PATH ?? CHROME ?? "chromium",
  [...flags, `--user-data-dir=${profile}`],
  { stdio: ["ignore", "ignore", "ignore", "pipe", "pipe"] },
);

// DevTools messages are JSON, each ended by a zero byte.
const waiting = [];
let unread = "";
chromium.stdio[4].on("data", (chunk) => {
  const messages = (unread + chunk).split("\0");
  unread = messages.pop();
  for (const message of messages.map((text) => JSON.parse(text))) waiting[message.id]?.(message);
});

async function send(method, params = {}, sessionId) {
  const { result, error } = await new Promise((resolve) => {
    const id = waiting.push(resolve) - 1;
    chromium.stdio[3].write(JSON.stringify({ id, method, params, sessionId }) + "\0");
  });
  if (error) throw new Error(`${method}: ${error.message}`);
  return result;
}

async function until(complaint, condition) {
  const deadline = Date.now() + 60_000;
  while (!(await condition())) {
    if (Date.now() > deadline) throw new Error(complaint);
    await sleep(250);
  }
}

async function check() {
  const { targetId } = await send("Target.createTarget", { url: "about:blank" });
  const { sessionId } = await send("Target.attachToTarget", { targetId, flatten: true });
  const tab = (method, params) => send(method, params, sessionId);
  const run = async (expression) =>
    (await tab("Runtime.evaluate", { expression, awaitPromise: true })).result.value;
  const picture = async () => {
    await run("new Promise(done => requestAnimationFrame(() => requestAnimationFrame(done)))");
    return (await tab("Page.captureScreenshot")).data;
  };

  // With reduced motion, each frame is the same as the last.
  const features = [{ name: "prefers-reduced-motion", value: "reduce" }];
  await tab("Emulation.setEmulatedMedia", { features });
  const screen = { width: 1280, height: 800, deviceScaleFactor: 1, mobile: false };
  await tab("Emulation.setDeviceMetricsOverride", screen);
  await tab("Page.navigate", { url: `http://127.0.0.1:${server.address().port}/` });
  await until("The tree was never drawn.", () => run("window.tree?.width > 300"));
  await run("window.restarts = 0; tree.addEventListener('contextrestored', () => restarts++)");

  let before;
  await until("The picture never held still.", async () => {
    const earlier = before;
    before = await picture();
    return before === earlier;
  });

  for (const restart of [1, 2]) {
    await send("Browser.crashGpuProcess");
    await until("The canvas was never lost and restored.", () => run(`restarts >= ${restart}`));
    const complaint = `The picture didn't come back whole after restart ${restart}.`;
    await until(complaint, async () => (await picture()) === before);
  }
}

const hang = sleep(240_000).then(() => Promise.reject(new Error("Chromium stopped answering.")));
const failure = await Promise.race([check(), hang]).catch((error) => error);
if (failure) console.error(failure.message);
chromium.kill();
await Promise.race([once(chromium, "close"), sleep(10_000)]);
fs.rmSync(profile, { recursive: true, force: true, maxRetries: 10 });
process.exit(failure ? 1 : 0);
