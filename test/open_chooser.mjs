#!/usr/bin/env node
// Changes a round while a file chooser is open, and sees where the chosen picture goes. It's a
// script because a scene opens the chooser and chooses in one step.
import assert from "node:assert/strict";
import { test } from "node:test";
import { fileURLToPath } from "node:url";
import { play, until } from "./support/stage.mjs";

const scan = fileURLToPath(new URL("signed_sketch.png", import.meta.url));
const leasButton = "Choose a picture of lea's sketch";

await play(async ({ cleo, hire }) => {
  const [cora, lea] = [await hire("cora", "coordinator"), await hire("lea", "designer")];
  const [ann, bo, cy] = [await hire("ann"), await hire("bo"), await hire("cy")];

  async function sharedRound(wall) {
    const id = await cleo.startRound(lea, wall);
    await cora.call("rounds/help_run", { id });
    return id;
  }

  // Each sketch in order: its place, as in "1 bo", and its picture's id.
  async function wallOf(id) {
    return (await cleo.page(id)).wall.map((it) => [`${it.number} ${it.artist.name}`, it.picture_id]);
  }

  // Cora shuffles until the wall is in this order.
  async function shuffleTo(id, names) {
    do await cora.call("pinning/shuffle", { round_id: id });
    while (`${(await cora.page(id)).wall.map((it) => it.artist.name)}` !== `${names}`);
  }

  // Waits until the tab has heard of all that has been done to the round, by changing its pose.
  async function catchUp(tab, id) {
    const was = (await cora.page(id).catch(() => null))?.heading.brief;
    const pose = crypto.randomUUID();
    if (was) await cora.call("rounds/reword", { id, change: { was, now: { ...was, pose } } });
    await tab.shows(was ? pose : "There's no such round.");
  }

  await test("a scan is its artist's, though a shuffle has given their number to another", async () => {
    const id = await sharedRound({ 1: lea, 2: ann });
    const phone = await bo.openTab(`/rounds/${id}`);
    await (await phone.openChooser("Hand in a picture"))(scan);
    const bos = await until("Bo's hand-in", async () => (await bo.page(id)).own.waiting_picture_id);
    await cleo.call("vetting/pin", { round_id: id, chosen: { owner_id: bo.id, picture_id: bos }, number: 3 });

    const office = await cleo.openTab(`/rounds/${id}`);
    const choose = await office.openChooser(leasButton);
    await shuffleTo(id, ["bo", "ann", "lea"]);
    await catchUp(office, id);
    await choose(scan);
    const leas = await until("the scan", async () => (await wallOf(id)).map((it) => it[1]).find((it) => it && it !== bos));
    assert.deepEqual(await wallOf(id), [["1 bo", bos], ["2 ann", undefined], ["3 lea", leas]]);

    await cora.decide("voting/open", id);
    await cy.decide("voting/pick", id, { number: 3 });
    await cora.decide("voting/show_results", id);
    assert.deepEqual(await cleo.scorers(id), ["cy 1"]);
    await Promise.all([phone.close(), office.close()]);
  });

  await test("a scan is its artist's, though a shuffle has left nobody with their number", async () => {
    const id = await sharedRound({ 41: lea, 52: ann, 63: bo });
    const office = await cleo.openTab(`/rounds/${id}`);
    const choose = await office.openChooser(leasButton);
    await shuffleTo(id, ["ann", "lea", "bo"]);
    await catchUp(office, id);
    await choose(scan);
    const leas = await until("the scan", async () => (await wallOf(id)).map((it) => it[1]).find(Boolean));
    assert.deepEqual(await wallOf(id), [["1 ann", undefined], ["2 lea", leas], ["3 bo", undefined]]);
    await office.close();
  });

  await test("a scan that's chosen once voting has opened isn't saved, and its chooser is told", async () => {
    const id = await sharedRound({ 41: lea, 52: ann, 63: bo });
    const office = await cleo.openTab(`/rounds/${id}`);
    const choose = await office.openChooser(leasButton);
    await cora.decide("voting/open", id);
    await office.shows("0 votes in");
    await choose(scan);
    await office.shows("wasn't saved");
    assert.deepEqual(await wallOf(id), [["41 lea", undefined], ["52 ann", undefined], ["63 bo", undefined]]);
    await office.close();
  });

  // ## Every button, and every kind of change

  // Who presses each, and whose picture it's for. Lea, Ann and Bo are on the wall, and Cy isn't.
  const buttons = {
    "a pinned sketch's button": { by: cleo, label: "Choose a picture of ann's sketch", owner: ann },
    "the button of someone still to pin": { by: cleo, label: "Choose a picture of cy's sketch", owner: cy },
    "an artist's own button": { by: ann, label: "Hand in a picture", owner: ann },
  };

  const giveRole = (person, role) => cora.call("people/set_role", { id: person.id, role });
  const decide = (name) => (id) => cora.decide(name, id);
  const unpinAnn = (id) => cora.call("pinning/unpin", { round_id: id, artist_id: ann.id });
  const pinCy = (id) => cora.call("pinning/pin", { round_id: id, artist_id: cy.id, number: 2 });

  // Each change is a list of steps. A picture can still be saved after one that's harmless.
  const harmless = {
    "a shuffle": [(id) => shuffleTo(id, ["ann", "bo", "lea"])],
    "Cy takes Ann's place": [(id) => unpinAnn(id).then(() => pinCy(id))],
    "Ann is unpinned": [unpinAnn],
    "the wall goes up and comes down": [decide("voting/open"), decide("voting/take_down")],
  };
  const fatal = {
    "voting opens": [decide("voting/open")],
    "the reveal": [decide("voting/open"), decide("voting/show_results")],
    "the round is deleted": [decide("rounds/delete")],
    "its chooser's role changes": [(_, by) => giveRole(by, "designer")],
  };

  // Every picture in a round that's under way, as its round, its place and its owner.
  async function pictures() {
    return (await cora.call("home/overview")).under_way.flatMap(({ heading, wall, waiting }) => [
      ...wall.filter((it) => it.picture_id).map((it) => `${heading.id} wall ${it.artist.id}`),
      ...waiting.map((it) => `${heading.id} waiting ${it.owner.id}`),
    ]);
  }

  for (const [button, { by, label, owner }] of Object.entries(buttons)) {
    for (const [change, steps] of Object.entries({ ...harmless, ...fatal })) {
      await test(`${button}, and then ${change}: it's saved as it was meant, or they're told`, async (t) => {
        const id = await sharedRound({ 1: lea, 2: ann, 3: bo });
        const [tab, before] = [await by.openTab(`/rounds/${id}`), await pictures()];
        t.after(() => Promise.all([tab.close(), giveRole(cleo, "coordinator"), giveRole(ann, "artist")]));
        const choose = await tab.openChooser(label);
        for (const step of steps) {
          await step(id, by);
          await catchUp(tab, id);
        }

        await choose(scan);
        const added = async () => (await pictures()).filter((it) => !before.includes(it));
        if (change in harmless) {
          await until("the picture", async () => (await added()).length);
          assert.deepEqual(await added(), [`${id} ${by === owner ? "waiting" : "wall"} ${owner.id}`]);
        } else {
          await tab.shows("wasn't saved");
          assert.deepEqual(await added(), []);
        }

        await until("the uploads to end", () => tab.run(() => !document.querySelector(".uploads [data-stage]:not([data-stage=failed])")));
        assert.equal(tab.countRequests(/pictures\/attach|hand_ins\/hand_in/), 1);
      });
    }
  }
});
