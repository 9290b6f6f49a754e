#!/usr/bin/env node
// Drops a wholly transparent PNG on an artist's card, and fails unless it waits as a white picture
// that's 1600 pixels long. It's a script because a scene can't read a picture's pixels.
import assert from "node:assert/strict";
import { play } from "./support/stage.mjs";

async function dropClearPicture(width, height) {
  const canvas = new OffscreenCanvas(width, height);
  canvas.getContext("2d");
  const dataTransfer = new DataTransfer();
  dataTransfer.items.add(new File([await canvas.convertToBlob()], "clear.png", { type: "image/png" }));
  document.querySelector(".own-sketch").dispatchEvent(new DragEvent("drop", { dataTransfer, bubbles: true }));
}

async function describeWaitingPicture() {
  const picture = document.querySelector(".own-pictures img");
  await picture.decode();
  const { naturalWidth: width, naturalHeight: height } = picture;
  const pen = new OffscreenCanvas(width, height).getContext("2d");
  pen.drawImage(picture, 0, 0);
  return { width, height, isWhite: pen.getImageData(0, 0, width, height).data.every((it) => it === 255) };
}

await play(async ({ cleo, hire }) => {
  const [lea, ann] = [await hire("lea", "designer"), await hire("ann")];
  const desk = await ann.openTab(`/rounds/${await cleo.startRound(lea)}`);
  await desk.run(dropClearPicture, 400, 200);
  await desk.shows("Waiting");
  assert.deepEqual(await desk.run(describeWaitingPicture), { width: 1600, height: 800, isWhite: true });
});
