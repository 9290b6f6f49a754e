#!/usr/bin/env node
// Chooses two pictures for one artist, of which the first takes five seconds to redraw, and fails
// unless the second stays. It's a script because each step of a scene waits for its redrawing.
import assert from "node:assert/strict";
import { spawn } from "node:child_process";
import { once } from "node:events";
import { mkdtempSync, rmSync } from "node:fs";
import { tmpdir } from "node:os";
import { join } from "node:path";
import { setTimeout as sleep } from "node:timers/promises";

// ## In the page

// Returns the address of a new round, where Ann's sketch is pinned.
async function setUp() {
  async function call(name, args) {
    const headers = { "content-type": "application/json", "idempotency-key": crypto.randomUUID() };
    const reply = await fetch(`/_calls/${name}`, { method: "POST", headers, body: JSON.stringify(args) });
    if (!reply.ok) throw new Error(`${name}: ${await reply.text()}`);
    return reply.json();
  }

  await call("account/sign_in", { email: "cleo@example.com", password: "a-long-password" });
  await call("people/invite", { name: "Lea", email: "lea@example.com", role: "designer" });
  await call("people/invite", { name: "Ann", email: "ann@example.com", role: "artist" });
  const ids = Object.fromEntries((await call("people/list", {})).map((it) => [it.name, it.id]));
  const id = await call("rounds/start", { brief: { character: "Pip", pose: "Waving" }, lead_id: ids.Lea });
  await call("pinning/pin", { round_id: id, artist_id: ids.Ann, number: 1 });
  return `/rounds/${id}`;
}

// Returns the shape of the picture that's shown when both are done. A is wide, and B is tall.
async function chooseBoth() {
  const sleep = (ms) => new Promise((resolve) => setTimeout(resolve, ms));
  const until = async (find) => find() || (await sleep(50), until(find));
  const decode = createImageBitmap;
  let isARedrawn = false;
  window.createImageBitmap = async (file) => {
    if (file.name === "a.png") {
      await sleep(5000);
      isARedrawn = true;
    }

    return decode(file);
  };

  for (const [name, width, height] of [["a.png", 200, 100], ["b.png", 100, 200]]) {
    const canvas = new OffscreenCanvas(width, height);
    canvas.getContext("2d");
    const chosen = new DataTransfer();
    chosen.items.add(new File([await canvas.convertToBlob()], name, { type: "image/png" }));
    const input = await until(() => document.querySelector(".sketch input[type=file]"));
    input.files = chosen.files;
    input.dispatchEvent(new Event("change", { bubbles: true }));
  }

  await until(() => isARedrawn && !document.querySelector(".uploads li"));
  await sleep(1000); // for the wall to be drawn again
  const picture = document.querySelector(".sketch img");
  await picture.decode();
  return picture.naturalWidth > picture.naturalHeight ? "wide" : "tall";
}

// ## The server and the browser

const folder = mkdtempSync(join(tmpdir(), "slow-redraw-"));
const env = {
  ...process.env,
  DATA: join(folder, "data"),
  SMTP: "log",
  ADMIN_EMAIL: "cleo@example.com",
  ADMIN_PASSWORD: "a-long-password",
};
const server = spawn(process.env.PROGRAM, { env, stdio: "ignore", timeout: 90_000 });
const browser = spawn(
  process.env.CHROME_PATH ?? "chromium",
  ["--headless", "--no-sandbox", "--remote-debugging-pipe", `--user-data-dir=${join(folder, "browser")}`],
  { stdio: ["ignore", "ignore", "ignore", "pipe", "pipe"], timeout: 90_000 },
);
const exits = [once(server, "exit"), once(browser, "exit")];
process.on("exit", () => server.kill()); // in case Chromium doesn't start, or dies

// Chromium's DevTools protocol is JSON, with a zero byte after each message.
const waiting = [];
let unread = "";
browser.stdio[4].on("data", (bytes) => {
  const messages = (unread + bytes).split("\0");
  unread = messages.pop();
  for (const message of messages.map((it) => JSON.parse(it))) waiting[message.id]?.(message);
});

async function send(method, params, sessionId) {
  const reply = await new Promise((resolve) => {
    const id = waiting.push(resolve) - 1;
    browser.stdio[3].write(`${JSON.stringify({ id, method, params, sessionId })}\0`);
  });
  assert.ifError(reply.error ?? reply.result.exceptionDetails?.exception.description);
  return reply.result;
}

async function runInTab(path, work) {
  const { targetId } = await send("Target.createTarget", { url: "about:blank" });
  const { sessionId } = await send("Target.attachToTarget", { targetId, flatten: true });
  await send("Page.navigate", { url: new URL(path, process.env.URL).href }, sessionId);
  const params = { expression: `(${work})()`, awaitPromise: true, returnByValue: true };
  return (await send("Runtime.evaluate", params, sessionId)).result.value;
}

try {
  while (!(await fetch(new URL("/healthz", process.env.URL)).catch(() => null))?.ok) {
    assert.equal(server.exitCode ?? server.signalCode, null, "the server has stopped");
    await sleep(100);
  }

  assert.equal(await runInTab(await runInTab("/", setUp), chooseBoth), "tall");
} finally {
  server.kill();
  browser.kill();
  await Promise.all(exits);
  rmSync(folder, { recursive: true, force: true, maxRetries: 5 });
}
