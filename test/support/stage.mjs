// The built server and a real Chromium, for the scripts that do what a scene can't.
import assert from "node:assert/strict";
import { spawn } from "node:child_process";
import { once } from "node:events";
import { mkdtempSync, rmSync } from "node:fs";
import { tmpdir } from "node:os";
import { join } from "node:path";
import { setTimeout as sleep } from "node:timers/promises";

const password = "a-long-password";
const lifetime = 180_000;
const urlOf = (path) => new URL(path, process.env.URL).href;

// Gives the first answer of `find` that isn't false or missing.
export async function until(what, find) {
  for (const deadline = Date.now() + 20_000; Date.now() < deadline; await sleep(25)) {
    const found = await find();
    if (found) return found;
  }

  assert.fail(`gave up waiting for ${what}`);
}

// Runs `work` with a server whose only member is the coordinator Cleo, and a browser.
export async function play(work) {
  const folder = mkdtempSync(join(tmpdir(), "stage-"));
  const env = {
    ...process.env,
    DATA: join(folder, "data"),
    SMTP: "log",
    ADMIN_EMAIL: "cleo@example.com",
    ADMIN_PASSWORD: password,
  };
  const server = spawn(process.env.PROGRAM, { env, timeout: lifetime });
  const browser = spawn(
    process.env.CHROME_PATH ?? "chromium",
    ["--headless", "--no-sandbox", "--remote-debugging-pipe", `--user-data-dir=${join(folder, "browser")}`],
    { stdio: ["ignore", "ignore", "ignore", "pipe", "pipe"], timeout: lifetime },
  );
  const exits = [once(server, "exit"), once(browser, "exit")];
  process.on("exit", () => server.kill()); // in case Chromium doesn't start, or dies
  let log = "";
  for (const output of [server.stdout, server.stderr]) output.on("data", (bytes) => (log += bytes));
  const devTools = new DevTools(browser);

  async function signedIn(name) {
    const person = new Person(devTools);
    await person.call("account/sign_in", { email: `${name}@example.com`, password });
    return person;
  }

  try {
    await until("the server", async () => {
      assert.equal(server.exitCode ?? server.signalCode, null, "the server has stopped");
      return (await fetch(urlOf("/healthz")).catch(() => null))?.ok;
    });

    const cleo = await signedIn("cleo");

    // Invites someone, and has them accept by the link in the server's log.
    async function hire(name, role = "artist") {
      const since = log.length;
      await cleo.call("people/invite", { name, email: `${name}@example.com`, role });
      const [, code] = await until("a link", () => log.slice(since).match(/\/reset#([\w.~-]+)[^\w.~-]/));
      await new Person().call("reset/set_password", { code, password });
      const person = await signedIn(name);
      person.id = (await cleo.call("people/list")).find((it) => it.name === name).id;
      return person;
    }

    await work({ cleo, hire });
  } finally {
    server.kill();
    browser.kill();
    await Promise.all(exits);
    rmSync(folder, { recursive: true, force: true, maxRetries: 5 });
  }
}

class Person {
  cookie = "";

  constructor(devTools) {
    this.devTools = devTools;
  }

  async call(name, args = {}) {
    const headers = {
      "content-type": "application/json",
      "idempotency-key": crypto.randomUUID(),
      origin: new URL(process.env.URL).origin,
      cookie: this.cookie,
    };
    const reply = await fetch(urlOf(`/_calls/${name}`), { method: "POST", headers, body: JSON.stringify(args) });
    const body = await reply.text();
    assert.ok(reply.ok, `${name}: ${body}`);
    this.cookie = reply.headers.getSetCookie().map((it) => it.split(";")[0]).join("; ") || this.cookie;
    return body && JSON.parse(body);
  }

  // Opens a tab in a browser profile of its own. `first` runs in each page before the page's script.
  async openTab(path, first = () => {}) {
    const { devTools } = this;
    const { browserContextId } = await devTools.send("Target.createBrowserContext");
    const { targetId } = await devTools.send("Target.createTarget", { url: "about:blank", browserContextId });
    const { sessionId } = await devTools.send("Target.attachToTarget", { targetId, flatten: true });
    const tab = new Tab(devTools, sessionId, browserContextId);
    for (const [name, value] of this.cookie.split("; ").map((it) => it.split(/=(.*)/))) {
      await tab.send("Network.setCookie", { name, value, url: process.env.URL, secure: name.startsWith("__") });
    }

    await tab.send("Page.enable");
    await tab.send("Page.addScriptToEvaluateOnNewDocument", { source: `(${first})()` });
    await tab.send("Page.navigate", { url: urlOf(path) });
    return tab;
  }
}

class Tab {
  constructor(devTools, sessionId, browserContextId) {
    Object.assign(this, { devTools, sessionId, browserContextId });
  }

  send(method, params) {
    return this.devTools.send(method, params, this.sessionId);
  }

  // Calls `work` in the page.
  async run(work, ...args) {
    const expression = `(${work})(...${JSON.stringify(args)})`;
    return (await this.send("Runtime.evaluate", { expression, awaitPromise: true, returnByValue: true })).result.value;
  }

  close() {
    return this.devTools.send("Target.disposeBrowserContext", { browserContextId: this.browserContextId });
  }
}

// Chromium's DevTools protocol is JSON, with a zero byte after each message.
class DevTools {
  waiting = [];

  constructor(browser) {
    this.input = browser.stdio[3];
    let unread = "";
    browser.stdio[4].setEncoding("utf8").on("data", (text) => {
      const messages = (unread + text).split("\0");
      unread = messages.pop();
      for (const message of messages.map((it) => JSON.parse(it))) this.waiting[message.id]?.(message);
    });
  }

  async send(method, params, sessionId) {
    const reply = await new Promise((resolve) => {
      const id = this.waiting.push(resolve) - 1;
      this.input.write(`${JSON.stringify({ id, method, params, sessionId })}\0`);
    });
    assert.ifError(reply.error ?? reply.result.exceptionDetails?.exception.description);
    return reply.result;
  }
}
