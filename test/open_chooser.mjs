#!/usr/bin/env node
// Changes a round while a file chooser is open, and sees where the chosen picture goes. It's a
// script because a scene opens the chooser and chooses in one step.
import assert from "node:assert/strict";
import { test } from "node:test";
import { fileURLToPath } from "node:url";
import { play, until } from "./support/stage.mjs";

const scan = fileURLToPath(new URL("signed_sketch.png", import.meta.url));
const leasButton = "Choose a picture of lea's sketch";

await play(async ({ cleo, hire }) => {
  const [cora, lea] = [await hire("cora", "coordinator"), await hire("lea", "designer")];
  const [ann, bo, cy] = [await hire("ann"), await hire("bo"), await hire("cy")];

  async function sharedRound(wall) {
    const id = await cleo.startRound(lea, wall);
    await cora.call("rounds/help_run", { id });
    return id;
  }

  // Each sketch in order, as in "1 bo" and then its picture's id, if it has one.
  async function wallOf(id) {
    return (await cleo.page(id)).wall.map((it) => [`${it.number} ${it.artist.name}`, it.picture_id]);
  }

  // Cora shuffles until the wall is in this order, and the tab shows that.
  async function shuffleTo(id, names, tab) {
    do await cora.call("pinning/shuffle", { round_id: id });
    while (`${(await wallOf(id)).map(([place]) => place)}` !== `${names.map((it, i) => `${i + 1} ${it}`)}`);
    await tab.shows(new RegExp(names.map((it, i) => `${i + 1}\\n.*?${it}\\n`).join(".*"), "s"));
  }

  await test("a scan is its artist's, though a shuffle has given their number to another", async () => {
    const id = await sharedRound({ 1: lea, 2: ann });
    const phone = await bo.openTab(`/rounds/${id}`);
    await (await phone.openChooser("Hand in a picture"))(scan);
    const bos = await until("Bo's hand-in", async () => (await bo.page(id)).own.waiting_picture_id);
    await cleo.call("vetting/pin", { round_id: id, chosen: { owner_id: bo.id, picture_id: bos }, number: 3 });

    const office = await cleo.openTab(`/rounds/${id}`);
    const choose = await office.openChooser(leasButton);
    await shuffleTo(id, ["bo", "ann", "lea"], office);
    await choose(scan);
    const leas = await until("the scan", async () => (await wallOf(id)).map((it) => it[1]).find((it) => it && it !== bos));
    assert.deepEqual(await wallOf(id), [["1 bo", bos], ["2 ann", undefined], ["3 lea", leas]]);

    await cora.decide("voting/open", id);
    await cy.decide("voting/pick", id, { number: 3 });
    await cora.decide("voting/show_results", id);
    assert.deepEqual(await cleo.scorers(id), ["cy 1"]);
    await Promise.all([phone.close(), office.close()]);
  });

  await test("a scan is its artist's, though a shuffle has left nobody with their number", async () => {
    const id = await sharedRound({ 41: lea, 52: ann, 63: bo });
    const office = await cleo.openTab(`/rounds/${id}`);
    const choose = await office.openChooser(leasButton);
    await shuffleTo(id, ["ann", "lea", "bo"], office);
    await choose(scan);
    const leas = await until("the scan", async () => (await wallOf(id)).map((it) => it[1]).find(Boolean));
    assert.deepEqual(await wallOf(id), [["1 ann", undefined], ["2 lea", leas], ["3 bo", undefined]]);
    await office.close();
  });

  await test("a scan that's chosen once voting has opened isn't saved, and its chooser is told", async () => {
    const id = await sharedRound({ 41: lea, 52: ann, 63: bo });
    const office = await cleo.openTab(`/rounds/${id}`);
    const choose = await office.openChooser(leasButton);
    await cora.decide("voting/open", id);
    await office.shows("0 votes in");
    await choose(scan);
    await office.shows("wasn't saved");
    assert.deepEqual(await wallOf(id), [["41 lea", undefined], ["52 ann", undefined], ["63 bo", undefined]]);
    await office.close();
  });
});
