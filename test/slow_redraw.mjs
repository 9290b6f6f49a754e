#!/usr/bin/env node
// Chooses two pictures for one artist, of which the first takes five seconds to redraw, and fails
// unless the second stays. It's a script because each step of a scene waits for its redrawing.
import assert from "node:assert/strict";
import { play } from "./support/stage.mjs";

// Returns the shape of the picture that's shown when both are done. A is wide, and B is tall.
async function chooseBoth() {
  const sleep = (ms) => new Promise((resolve) => setTimeout(resolve, ms));
  const until = async (find) => find() || (await sleep(50), until(find));
  const decode = createImageBitmap;
  let isARedrawn = false;
  window.createImageBitmap = async (file) => {
    if (file.name === "a.png") {
      await sleep(5000);
      isARedrawn = true;
    }

    return decode(file);
  };

  for (const [name, width, height] of [["a.png", 200, 100], ["b.png", 100, 200]]) {
    const canvas = new OffscreenCanvas(width, height);
    canvas.getContext("2d");
    const chosen = new DataTransfer();
    chosen.items.add(new File([await canvas.convertToBlob()], name, { type: "image/png" }));
    const input = await until(() => document.querySelector(".sketch input[type=file]"));
    input.files = chosen.files;
    input.dispatchEvent(new Event("change", { bubbles: true }));
  }

  await until(() => isARedrawn && !document.querySelector(".uploads li"));
  await sleep(1000); // for the wall to be drawn again
  const picture = document.querySelector(".sketch img");
  await picture.decode();
  return picture.naturalWidth > picture.naturalHeight ? "wide" : "tall";
}

await play(async ({ cleo, hire }) => {
  const [lea, ann] = [await hire("lea", "designer"), await hire("ann")];
  const id = await cleo.startRound(lea, { 1: ann });
  const office = await cleo.openTab(`/rounds/${id}`);
  assert.equal(await office.run(chooseBoth), "tall");
});
