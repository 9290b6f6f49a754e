#!/usr/bin/env node
// Comes back to a round in every way that a browser can, and fails if a name is on the page for
// even one frame. It's a script because a scene has no frames, and no page that the server drew.
import assert from "node:assert/strict";
import { test } from "node:test";
import { setTimeout as sleep } from "node:timers/promises";
import { play, until } from "./support/stage.mjs";

// In the page: once `watching` is set, this saves the text of any frame that says who drew which.
function watchFrames() {
  function look() {
    const isSigned = [...document.querySelectorAll(".caption strong, .is-lead, [role=switch]:checked")].some((it) => it.checkVisibility());
    if (sessionStorage.watching && isSigned) sessionStorage.leak = document.body.innerText;
    requestAnimationFrame(look);
  }

  requestAnimationFrame(look);
}

const watch = (tab) => tab.run(() => void (sessionStorage.watching = "yes"));
const watchNextPage = (tab) => tab.run(() => addEventListener("pagehide", () => (sessionStorage.watching = "yes")));

async function leaveByLink(tab) {
  await tab.click("Standings");
  await until("the standings", () => tab.run(() => !document.querySelector(".credits")));
  await watch(tab);
}

// Each starts on a round's page, with the names showing. It calls `meanwhile` while it's away.
const ways = {
  "a reload": async (tab, meanwhile) => {
    await watchNextPage(tab);
    await meanwhile();
    await tab.load("Page.reload");
  },
  "Back, with a second of delay": async (tab, meanwhile) => {
    await leaveByLink(tab);
    await meanwhile();
    await tab.setNetwork({ latency: 1000 });
    await tab.go(-1);
  },
  "Back, while offline": async (tab, meanwhile) => {
    await leaveByLink(tab);
    await meanwhile();
    await tab.setNetwork({ offline: true });
    await tab.go(-1);
    await tab.shows("Lead designer: lea");
    await sleep(500);
    await tab.setNetwork();
  },
  "Forward": async (tab, meanwhile) => {
    await tab.go(-1);
    await tab.shows("How to play");
    await watch(tab);
    await meanwhile();
    await tab.go(1);
  },
  "Back, before the next screen has come": async (tab, meanwhile) => {
    await tab.setNetwork({ latency: 1000 });
    await tab.run(() => addEventListener("popstate", () => (sessionStorage.watching = "yes")));
    await tab.click("Standings");
    await tab.go(-1);
    await meanwhile();
  },
  "Back, and then a link before the server has answered": async (tab, meanwhile) => {
    await leaveByLink(tab);
    await meanwhile();
    await tab.setNetwork({ latency: 500 });
    await tab.go(-1);
    await tab.shows("Lead designer: lea");
    await tab.click("Rounds");
    await tab.shows("How to play");
    await tab.go(-1);
  },
  "Back, from another page altogether": async (tab, meanwhile) => {
    await watchNextPage(tab);
    await tab.send("Page.navigate", { url: "data:text/html,Elsewhere" });
    await tab.shows("Elsewhere");
    await meanwhile();
    await tab.go(-1);
  },
  // Chromium doesn't keep this page, so the test sends the events of a browser that does.
  "Back, to a page that the browser has kept": async (tab, meanwhile) => {
    const fire = (name) => tab.run((name) => dispatchEvent(new PageTransitionEvent(name, { persisted: true })), name);
    await watchNextPage(tab);
    await fire("pagehide");
    await meanwhile();
    await fire("pageshow");
  },
};

await play(async ({ cleo, hire }) => {
  const [lea, ann, bo] = [await hire("lea", "designer"), await hire("ann"), await hire("bo")];
  const stories = [
    { name: "on the desk", move: null, ends: "The wall is covered" },
    { name: "as voting opens", move: "voting/open", ends: "Unsigned" },
    { name: "in mid-vote", isVoting: true, move: null, ends: "Unsigned" },
    { name: "as the wall comes down", isVoting: true, move: "voting/take_down", ends: "The wall is covered" },
  ];

  for (const [way, comeBack] of Object.entries(ways)) {
    await test(way, { concurrency: true }, (t) => Promise.all(stories.map(({ name, isVoting, move, ends }) => t.test(name, async (t) => {
      const id = await cleo.startRound(lea, { 1: ann, 2: lea, 3: bo });
      if (isVoting) await cleo.decide("voting/open", id);
      const tab = await cleo.openTab("/", watchFrames);
      t.after(() => tab.close());
      await tab.run((id) => document.querySelector(`a[href="/rounds/${id}"]`).click(), id);
      if (isVoting) await tab.click("Show who drew which");
      await until("the names", () => tab.run(() => document.querySelectorAll(".caption strong").length === 3));

      await comeBack(tab, () => move && cleo.decide(move, id));
      await tab.shows(ends);
      await sleep(1200); // for anything that the browser or the page restores late
      assert.deepEqual(await tab.run(() => [sessionStorage.watching, sessionStorage.leak ?? ""]), ["yes", ""]);
    }))));
  }
});
