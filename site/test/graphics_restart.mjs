#!/usr/bin/env node
// Restarts Chromium's graphics process under the built site, and expects the canvases to come back.
// A page test can't do that, so this drives the browser through its DevTools pipe.
import assert from "node:assert/strict";
import { spawn } from "node:child_process";
import { once } from "node:events";
import { mkdtemp, readFile, rm } from "node:fs/promises";
import { createServer } from "node:http";
import { tmpdir } from "node:os";
import { extname, join } from "node:path";
import { setTimeout as sleep } from "node:timers/promises";

const types = { ".html": "text/html", ".js": "text/javascript", ".css": "text/css" };
const server = createServer(async (request, response) => {
  const path = new URL(request.url, "http://site").pathname.replace(/^\/$/, "/index.html");
  const body = await readFile(join(process.env.SITE, path)).catch(() => null);
  response.writeHead(body ? 200 : 404, { "content-type": types[extname(path)] ?? "text/plain" });
  response.end(body);
});
await once(server.listen(0, "127.0.0.1"), "listening");

const profile = await mkdtemp(join(tmpdir(), "tugboats-"));
const chromium = spawn(
  process.env.CHROME_PATH ?? "chromium",
  [
    "--headless",
    "--remote-debugging-pipe",
    `--user-data-dir=${profile}`,
    "--window-size=1280,800",

    // These have the graphics process draw the canvases, even on a machine with no GPU.
    "--use-angle=swiftshader",
    "--ignore-gpu-blocklist",
    "--enable-gpu-rasterization",
    "--disable-gpu-process-crash-limit",

    // Chromium has no sandbox for root.
    ...(process.getuid() === 0 ? ["--no-sandbox"] : []),
  ],
  { stdio: ["ignore", "ignore", "ignore", "pipe", "pipe"], timeout: 300_000 },
);

const replies = new Map();
let unread = "";
chromium.stdio[4].setEncoding("utf8").on("data", (text) => {
  const messages = (unread + text).split("\0");
  unread = messages.pop();
  for (const message of messages.map((it) => JSON.parse(it))) replies.get(message.id)?.(message);
});
chromium.on("exit", () => replies.forEach((reply) => reply({ error: "Chromium has ended" })));

async function send(method, params = {}, sessionId = undefined) {
  const id = replies.size + 1;
  chromium.stdio[3].write(JSON.stringify({ id, method, params, sessionId }) + "\0");
  const { result, error } = await new Promise((resolve) => replies.set(id, resolve));
  assert.equal(error, undefined);
  return result;
}

let session;

// Runs a function in the page.
async function inPage(code, ...values) {
  const expression = `(${code})(...${JSON.stringify(values)})`;
  const options = { expression, returnByValue: true, awaitPromise: true };
  const { result, exceptionDetails } = await send("Runtime.evaluate", options, session);
  assert.equal(exceptionDetails, undefined);
  return result.value;
}

async function until(what, condition) {
  const deadline = Date.now() + 30_000;
  while (!(await condition())) {
    assert.ok(Date.now() < deadline, `gave up waiting until ${what}`);
    await sleep(200);
  }
}

async function click(label) {
  const press = (start) => {
    const button = [...document.querySelectorAll("button")].find((it) =>
      (it.ariaLabel ?? it.textContent).startsWith(start),
    );
    button?.click();
    return button !== undefined;
  };
  await until(`there's a button for ${label}`, () => inPage(press, label));
}

// Comes back to `?season=thaw&ice=1` at this minute, and so in a pause.
async function resume(minute) {
  const url = `http://127.0.0.1:${server.address().port}/?season=thaw&ice=1`;
  const { targetId } = await send("Target.createTarget", { url: "about:blank" });
  session = (await send("Target.attachToTarget", { targetId, flatten: true })).sessionId;
  const diary = JSON.stringify({ level: "thaw", seed: 1, minute, has_fuel: true });
  await send("Page.enable", {}, session);
  const source = `localStorage.setItem("season", ${JSON.stringify(diary)})`;
  await send("Page.addScriptToEvaluateOnNewDocument", { source }, session);
  await send("Page.navigate", { url }, session);
  await click("Back to this season");
  return targetId;
}

// Returns a digest of each canvas's pixels, or "blank". It reads copies, since Chromium takes a
// canvas that's often read away from the graphics process.
async function pictures() {
  await new Promise((drawn) => requestAnimationFrame(() => requestAnimationFrame(drawn)));
  const digests = [];
  for (const canvas of document.querySelectorAll("canvas")) {
    const pen = new OffscreenCanvas(canvas.width, canvas.height).getContext("2d");
    pen.drawImage(canvas, 0, 0);
    const pixels = pen.getImageData(0, 0, canvas.width, canvas.height).data;
    const digest = new Uint8Array(await crypto.subtle.digest("SHA-1", pixels)).join(".");
    digests.push([canvas.id, pixels.every((byte) => byte === 0) ? "blank" : digest]);
  }

  return Object.fromEntries(digests);
}

function watchForLosses() {
  window.unharmed = new Set(document.querySelectorAll("canvas"));
  for (const canvas of unharmed) canvas.oncontextlost = () => unharmed.delete(canvas);
}

// Every canvas that's showing has to be lost, and then come back just as it was.
async function restartGraphics() {
  const before = await inPage(pictures);
  assert.ok(Object.keys(before).length > 0 && !Object.values(before).includes("blank"));
  await inPage(watchForLosses);
  await send("Browser.crashGpuProcess");
  await until("every canvas is lost", () => inPage(() => unharmed.size === 0));
  for (const [id, digest] of Object.entries(before)) {
    await until(`#${id} is as it was`, async () => (await inPage(pictures))[id] === digest);
  }
}

try {
  const paused = await resume(130);
  const screens = await inPage(() =>
    [...document.querySelectorAll("[role=tab]")].map((tab) => tab.textContent),
  );
  assert.ok(screens.length >= 2);
  for (const screen of screens) {
    await click(screen);

    // The second time shows that it goes on listening.
    await restartGraphics();
    await restartGraphics();
  }

  await send("Target.closeTarget", { targetId: paused });
  await resume(72 * 60 - 2);
  await click("Pause");
  await click("Trace the ice that canceled");
  await restartGraphics();
} finally {
  server.close();
  if (chromium.kill()) await once(chromium, "exit");
  await rm(profile, { recursive: true, force: true, maxRetries: 10 });
}
