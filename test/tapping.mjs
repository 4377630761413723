#!/usr/bin/env node
// On a phone, a tap changes only what a click would.
import assert from "node:assert/strict";
import { Browser, newProfile, serve } from "./browser/chromium.mjs";
import { pixel, pixelOf, untilShown } from "./browser/game.mjs";
import { openOnPhone } from "./browser/phone.mjs";

const site = await serve(process.env.SITE);
const browser = new Browser(newProfile());
const tab = await browser.newTab();

// What the screen shows at these pixels, with whatever the browser has laid over the canvas.
async function colorsAt(points) {
  const { data } = await tab.send("Page.captureScreenshot");
  return tab.run(async (data, points) => {
    const png = Uint8Array.from(atob(data), (it) => it.charCodeAt(0));
    const picture = await createImageBitmap(new Blob([png]));
    const pen = new OffscreenCanvas(picture.width, picture.height).getContext("2d");
    pen.drawImage(picture, 0, 0);
    return points.map(({ x, y }) => pen.getImageData(x, y, 1, 1).data.join());
  }, data, points);
}

async function openBlankPond() {
  await openOnPhone(tab, site, 390, 800);
  await tab.until(() => {
    const canvases = [...document.querySelectorAll(".stage canvas")];
    return canvases.every((it) => it.width === it.clientWidth);
  });
}

// No snow falls, so the picture stands still.
const features = [{ name: "prefers-reduced-motion", value: "reduce" }];
await tab.send("Emulation.setEmulatedMedia", { features });

await openBlankPond();
const snowAndSign = [await pixel(tab, -3.25, -3.25), await pixel(tab, 1.76, -3.25)];
const before = await colorsAt(snowAndSign);
await tab.tap(await pixelOf(tab, "B1"));
assert.deepEqual(await colorsAt(snowAndSign), before);
await untilShown(tab, "1 of 6 skaters seated");

// The same goes wherever the picture is touched, and for all of it.
const everywhere = [];
for (let x = -3.5; x <= 3; x += 0.25) {
  for (let y = -3.5; y <= 3; y += 0.25) everywhere.push(await pixel(tab, x, y));
}

async function clickAndLeave(point) {
  await tab.click(point);
  await tab.send("Input.dispatchMouseEvent", { type: "mouseMoved", x: 0, y: 0 });
}

for (const [name, x, y] of [
  ["fixed ice", 2, 2],
  ["the disk", 0, -1],
  ["a sign", 2, -3.25],
  ["a smudged sign", 0, -3.25],
  ["the snow", -3.25, -3.25],
]) {
  const seen = [];
  for (const act of [clickAndLeave, (point) => tab.tap(point)]) {
    await openBlankPond();
    await act(await pixel(tab, x, y));
    await tab.run(() => new Promise(requestAnimationFrame));
    seen.push(await colorsAt(everywhere));
  }

  const differing = seen[0].filter((color, at) => color !== seen[1][at]).length;
  if (differing > 0) {
    console.error(`On ${name}, a tap and a click differ at ${differing} of ${everywhere.length} pixels`);
    process.exitCode = 1;
  }
}

await browser.kill();
