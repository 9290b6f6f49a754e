// The built server and a real Chromium, for the scripts that do what a scene can't.
import assert from "node:assert/strict";
import { spawn } from "node:child_process";
import { once } from "node:events";
import { mkdtempSync, rmSync } from "node:fs";
import { tmpdir } from "node:os";
import { join } from "node:path";
import { setTimeout as sleep } from "node:timers/promises";

const password = "a-long-password";
const lifetime = 300_000;
const urlOf = (path) => new URL(path, process.env.URL).href;

// Gives the first answer of `find` that isn't false or missing.
export async function until(what, find) {
  for (const deadline = Date.now() + 20_000; Date.now() < deadline; await sleep(25)) {
    const found = await find();
    if (found) return found;
  }

  assert.fail(`gave up waiting for ${what}`);
}

// Runs `work` with a server whose only member is the coordinator Cleo, and a browser.
export async function play(work) {
  const folder = mkdtempSync(join(tmpdir(), "stage-"));
  const env = {
    ...process.env,
    DATA: join(folder, "data"),
    SMTP: "log",
    ADMIN_EMAIL: "cleo@example.com",
    ADMIN_PASSWORD: password,
  };
  const server = spawn(process.env.PROGRAM, { env, timeout: lifetime });
  const browser = spawn(
    process.env.CHROME_PATH ?? "chromium",
    ["--headless", "--no-sandbox", "--remote-debugging-pipe", `--user-data-dir=${join(folder, "browser")}`],
    { stdio: ["ignore", "ignore", "ignore", "pipe", "pipe"], timeout: lifetime },
  );
  const exits = [once(server, "exit"), once(browser, "exit")];
  process.on("exit", () => server.kill()); // in case Chromium doesn't start, or dies
  let log = "";
  for (const output of [server.stdout, server.stderr]) output.on("data", (bytes) => (log += bytes));
  const devTools = new DevTools(browser);

  async function signedIn(name, coordinator) {
    const [person, email] = [new Person(devTools), `${name}@example.com`];
    await person.call("account/sign_in", { email, password });
    person.id = (await (coordinator ?? person).call("people/list")).find((it) => it.email === email).id;
    return person;
  }

  try {
    await until("the server", async () => {
      assert.equal(server.exitCode ?? server.signalCode, null, "the server has stopped");
      return (await fetch(urlOf("/healthz")).catch(() => null))?.ok;
    });

    const cleo = await signedIn("cleo");

    // Invites someone, and has them accept by the link in the server's log.
    async function hire(name, role = "artist") {
      const since = log.length;
      await cleo.call("people/invite", { name, email: `${name}@example.com`, role });
      const [, code] = await until("a link", () => log.slice(since).match(/\/reset#([\w.~-]+)[^\w.~-]/));
      await new Person().call("reset/set_password", { code, password });
      return signedIn(name, cleo);
    }

    await work({ cleo, hire });
  } finally {
    server.kill();
    browser.kill();
    await Promise.all(exits);
    rmSync(folder, { recursive: true, force: true, maxRetries: 5 });
  }
}

class Person {
  cookie = "";

  constructor(devTools) {
    this.devTools = devTools;
  }

  async call(name, args = {}) {
    const headers = {
      "content-type": "application/json",
      "idempotency-key": crypto.randomUUID(),
      origin: new URL(process.env.URL).origin,
      cookie: this.cookie,
    };
    const reply = await fetch(urlOf(`/_calls/${name}`), { method: "POST", headers, body: JSON.stringify(args) });
    const body = await reply.text();
    assert.ok(reply.ok, `${name}: ${body}`);
    this.cookie = reply.headers.getSetCookie().map((it) => it.split(";")[0]).join("; ") || this.cookie;
    return body && JSON.parse(body);
  }

  page(id) {
    return this.call("round_page/get", { id });
  }

  // Makes a call that decides something, having just looked at the round.
  async decide(name, id, args = {}) {
    return this.call(name, { seen: (await this.page(id)).version, ...args });
  }

  // Returns the id of a new round, with these people's paper sketches under these numbers.
  async startRound(lead, wall = {}) {
    const id = await this.call("rounds/start", { brief: { character: "Pip", pose: "Waving" }, lead_id: lead.id });
    for (const [number, artist] of Object.entries(wall)) {
      await this.call("pinning/pin", { round_id: id, artist_id: artist.id, number: Number(number) });
    }

    return id;
  }

  // Who has points from a revealed round, as in "cy 1".
  async scorers(id) {
    const { earned } = (await this.page(id)).results;
    return earned.filter((it) => it.points > 0).map((it) => `${it.person.name} ${it.points}`);
  }

  // Opens a tab in a browser profile of its own. `first` runs in each page before the page's script.
  async openTab(path, first = () => {}) {
    const { devTools } = this;
    const { browserContextId } = await devTools.send("Target.createBrowserContext");
    const { targetId } = await devTools.send("Target.createTarget", { url: "about:blank", browserContextId });
    const { sessionId } = await devTools.send("Target.attachToTarget", { targetId, flatten: true });
    const tab = new Tab(devTools, sessionId, browserContextId);
    for (const [name, value] of this.cookie.split("; ").map((it) => it.split(/=(.*)/))) {
      await tab.send("Network.setCookie", { name, value, url: process.env.URL, secure: name.startsWith("__") });
    }

    await tab.send("Page.enable");
    await tab.send("Network.enable");
    await tab.send("Emulation.setFocusEmulationEnabled", { enabled: true });
    await tab.send("Emulation.setDeviceMetricsOverride", { width: 1280, height: 900, deviceScaleFactor: 1, mobile: false });
    await tab.send("Page.addScriptToEvaluateOnNewDocument", { source: `(${first})()` });
    await tab.load("Page.navigate", { url: urlOf(path) });
    return tab;
  }
}

class Tab {
  constructor(devTools, sessionId, browserContextId) {
    Object.assign(this, { devTools, sessionId, browserContextId });
  }

  send(method, params) {
    return this.devTools.send(method, params, this.sessionId);
  }

  nextEvent(method, matches = () => true) {
    const isWanted = (it) => it.sessionId === this.sessionId && it.method === method && matches(it.params);
    return until(method, () => this.devTools.takeEvent(isWanted)?.params);
  }

  countRequests(pattern) {
    return this.devTools.events.filter((it) => it.sessionId === this.sessionId && pattern.test(it.params.request?.url)).length;
  }

  // Loads a page by this command, and waits until its script has taken over and follows changes.
  async load(method, params) {
    await this.send(method, params);
    const { loaderId } = (await this.nextEvent("Page.frameNavigated", (it) => it.frame.url !== "about:blank")).frame;
    await this.nextEvent("Network.requestWillBeSent", (it) => it.loaderId === loaderId && it.request.url.endsWith("/_calls/live"));
  }

  // Calls `work` in the page.
  async run(work, ...args) {
    const expression = `(${work})(...${JSON.stringify(args)})`;
    return (await this.send("Runtime.evaluate", { expression, awaitPromise: true, returnByValue: true })).result.value;
  }

  // Waits until the page shows this text.
  async shows(wanted) {
    let text;
    await until(wanted, async () => {
      text = await this.run(() => document.body?.innerText ?? "").catch(() => ""); // It may be loading.
      return text.includes(wanted);
    }).catch((error) => assert.fail(`${error.message}, in:\n${text}`));
  }

  // Gives the middle of the control that has this label, once there is one.
  find(label) {
    function middleOf(label) {
      const control = [...document.querySelectorAll("a, button, label")]
        .find((it) => (it.ariaLabel ?? it.innerText).trim() === label);
      control?.scrollIntoView({ block: "nearest" });
      const box = control?.getBoundingClientRect();
      return box && { x: box.x + box.width / 2, y: box.y + box.height / 2 };
    }

    return until(label, () => this.run(middleOf, label).catch(() => null));
  }

  async clickAt(point) {
    for (const type of ["mousePressed", "mouseReleased"]) {
      await this.send("Input.dispatchMouseEvent", { type, ...point, button: "left", clickCount: 1 });
    }
  }

  async click(label) {
    await this.clickAt(await this.find(label));
  }

  // Presses a button that opens the file chooser. Returns a function that chooses a file in it.
  async openChooser(label) {
    await this.send("Page.setInterceptFileChooserDialog", { enabled: true });
    await this.click(label);
    const { backendNodeId } = await this.nextEvent("Page.fileChooserOpened");
    const { objectId } = (await this.send("DOM.resolveNode", { backendNodeId })).object;
    return (path) => this.send("DOM.setFileInputFiles", { objectId, files: [path] });
  }

  // Goes back through the history, or with a positive `steps`, forward.
  async go(steps) {
    const { currentIndex, entries } = await this.send("Page.getNavigationHistory");
    await this.send("Page.navigateToHistoryEntry", { entryId: entries[currentIndex + steps].id });
  }

  // Makes each request take `latency` milliseconds.
  setNetwork({ latency = 0, offline = false } = {}) {
    return this.send("Network.emulateNetworkConditions", { latency, offline, downloadThroughput: -1, uploadThroughput: -1 });
  }

  close() {
    return this.devTools.send("Target.disposeBrowserContext", { browserContextId: this.browserContextId });
  }
}

// Chromium's DevTools protocol is JSON, with a zero byte after each message.
class DevTools {
  waiting = [];
  events = [];

  constructor(browser) {
    this.input = browser.stdio[3];
    let unread = "";
    browser.stdio[4].setEncoding("utf8").on("data", (text) => {
      const messages = (unread + text).split("\0");
      unread = messages.pop();
      for (const message of messages.map((it) => JSON.parse(it))) {
        if (message.method) this.events.push(message);
        else this.waiting[message.id](message);
      }
    });
  }

  takeEvent(isWanted) {
    const at = this.events.findIndex(isWanted);
    return at < 0 ? null : this.events.splice(at, 1)[0];
  }

  async send(method, params, sessionId) {
    const reply = await new Promise((resolve) => {
      const id = this.waiting.push(resolve) - 1;
      this.input.write(`${JSON.stringify({ id, method, params, sessionId })}\0`);
    });
    assert.ifError(reply.error ?? reply.result.exceptionDetails?.exception.description);
    return reply.result;
  }
}
