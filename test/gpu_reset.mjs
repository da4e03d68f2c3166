#!/usr/bin/env node
// After the GPU is reset, the pictures come back by themselves, pixel for pixel.
import assert from "node:assert/strict";
import { sleep, withTab } from "./lib/chromium.mjs";

// Without this, Chromium gives up on the GPU at its third crash.
const noCrashLimit = "--disable-gpu-process-crash-limit";

const onGpu = [
  "--enable-gpu", "--use-angle=swiftshader", "--enable-unsafe-swiftshader",
  "--ignore-gpu-blocklist", "--enable-gpu-rasterization",
];

// A checksum of each canvas on the page, by its id. Reading a copy leaves the canvas on the GPU.
function pictures(tab) {
  return tab.run(() => Object.fromEntries([...document.querySelectorAll("canvas")].map(canvas => {
    const pen = new OffscreenCanvas(canvas.width, canvas.height).getContext("2d");
    pen.drawImage(canvas, 0, 0);
    const pixels = pen.getImageData(0, 0, canvas.width, canvas.height).data;
    return [canvas.id, pixels.reduce((sum, level) => (31 * sum + level) | 0, 0)];
  })));
}

// Crashes the GPU's process, and returns when the browser has given back the eyepiece. That takes
// half a second, at the start of which she may press a button.
async function resetGpu(tab, pressed = null) {
  await tab.run(name => {
    const eyepiece = document.querySelector("#eyepiece");
    const button = [...document.querySelectorAll("button")].find(it => it.textContent === name);
    if (name) eyepiece.addEventListener("contextlost", () => button.click(), { once: true });
    window.restored = new Promise(done => eyepiece.addEventListener("contextrestored", () => done()));
  }, pressed);

  await tab.sendToBrowser("Browser.crashGpuProcess");
  await tab.run(() => window.restored);
}

async function expectPictures(tab, expected, what) {
  const deadline = Date.now() + 8000;
  while (Date.now() < deadline && JSON.stringify(await pictures(tab)) !== JSON.stringify(expected)) await sleep(100);
  assert.deepEqual(await pictures(tab), expected, what);
}

async function replayAt20(tab) {
  await tab.click("History");
  await tab.fill("Time", 20);
}

await withTab(onGpu, async tab => {
  await tab.visit("/?slice=2");
  await replayAt20(tab);
  const otherMelt = await pictures(tab);

  await tab.visit("/");
  await replayAt20(tab);
  const melt = await pictures(tab);
  await tab.click("Map");
  const rock = await pictures(tab);

  await resetGpu(tab);
  await expectPictures(tab, rock, "the eyepiece and the map should come back");
  await replayAt20(tab);
  await expectPictures(tab, melt, "the replay should have its melt");

  // The page isn't loaded again for this.
  await tab.click("No. 26");
  await tab.fill("Slice number", 2);
  await tab.click("Open");
  await replayAt20(tab);
  await expectPictures(tab, otherMelt, "another slice's replay should have its melt");
});

// Whatever is on the screen is compared with itself, so a canvas that's added later is covered too.
// These canvases are drawn in software, and a reset wipes them all the same. On a GPU the title's
// large letters come out a level or two different from one process to the next.
await withTab([noCrashLimit], async tab => {
  async function expectNoChange(what) {
    const before = await pictures(tab);
    await resetGpu(tab);
    await expectPictures(tab, before, `${what} should come back`);
    return before;
  }

  await tab.visit("/");
  for (const name of ["Next grain", "Orielite", "Dim the lamp"]) await tab.click(name);
  for (const name of await tab.run(() => [...document.querySelectorAll("[role=tab]")].map(it => it.textContent))) {
    await tab.click(name);
    await expectNoChange(name);
  }

  await replayAt20(tab);
  await expectNoChange("a paused replay");

  await tab.click("Poster");
  const file = await tab.download(() => tab.click("Download"));
  const withPoster = await expectNoChange("the poster");
  assert(file.equals(await tab.download(() => tab.click("Download"))), "a later download should be the same");
  assert(file.equals(await tab.download(() => resetGpu(tab, "Download"))), "so should one during a reset");

  await tab.click("Close");
  await resetGpu(tab, "Poster");
  await expectPictures(tab, withPoster, "a poster that's opened during a reset should be whole");
});
