#!/usr/bin/env node
// On a phone, a swipe on the woods scrolls the page, and a drag on the disk turns it.
import assert from "node:assert/strict";
import { Browser, newProfile, serve } from "./browser/chromium.mjs";
import { pixel, pixelOf, untilShown } from "./browser/game.mjs";
import { look, openOnPhone, swipeTo, tapButton } from "./browser/phone.mjs";

const site = await serve(process.env.SITE);
const browser = new Browser(newProfile());
const tab = await browser.newTab();

for (const [width, height] of [[800, 280], [390, 800]]) {
  await openOnPhone(tab, site, width, height);
  await tab.swipe(await pixelOf(tab, "C2"), await pixelOf(tab, "D3"));
  assert.deepEqual(await look(tab), { hour: "Noon", isBlank: true, scrolled: 0 });
}

// Straight up is the way that could scroll. These start on the disk, its hub, fixed ice and a sign.
for (const [x, y, hour] of [[-1, 1, "Noon"], [0, 0, "Dawn"], [-2, 1, "Dawn"], [-3.25, -1, "Dawn"]]) {
  await openOnPhone(tab, site, 800, 280);
  await tab.run(() => scrollTo(0, 116));
  await tab.swipe(await pixel(tab, x, y), await pixel(tab, x, y - 2));
  assert.deepEqual(await look(tab), { hour, isBlank: true, scrolled: 116 });
}

for (const [width, height] of [[800, 280], [844, 340], [667, 300]]) {
  for (const [rink, side, skaters] of [["Pond 5×5", 5, 6], ["Fjord 8×8", 8, 16]]) {
    console.log(`${rink} at ${width} by ${height}`);
    await openOnPhone(tab, site, width, height);
    await tapButton(tab, rink);
    await untilShown(tab, `0 of ${skaters} skaters seated`);
    await tab.run(() => scrollTo(0, 116));
    await swipeTo(tab, "Cross");
    await swipeTo(tab, "The Ice Carousel");
    const { hour, isBlank } = await look(tab);
    assert.deepEqual({ hour, isBlank }, { hour: "Dawn", isBlank: true });

    await tapButton(tab, "Suppose");
    await untilShown(tab, "Suppose what?");
    await swipeTo(tab, "The Ice Carousel");
    await tab.tap(await pixelOf(tab, "B1", side));
    await untilShown(tab, "Supposing a skater on B1");
    await tapButton(tab, "Go back");
    await untilShown(tab, `0 of ${skaters} skaters seated`);
    assert((await look(tab)).isBlank);
  }
}

await browser.kill();
