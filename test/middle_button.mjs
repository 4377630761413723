#!/usr/bin/env node
// The middle button does nothing, on a spot or on a sign. A page test can't press it.
import assert from "node:assert/strict";
import { setTimeout as sleep } from "node:timers/promises";
import { Browser, newProfile, serve } from "./browser/chromium.mjs";
import { mark, pixel, press, saveKey, untilSaved, untilShown } from "./browser/game.mjs";

const site = await serve(process.env.SITE);
const browser = new Browser(newProfile());
const tab = await browser.newTab();
await tab.visit(site);

const signOfRow = (row) => pixel(tab, -3.25, row - 3);
const justB2 = "......S..................";

await mark(tab, "B2");
await untilSaved(tab, justB2);
await press(tab, "Noon");
await tab.click(await signOfRow(5));
await untilShown(tab, "Row 5 at noon");

await press(tab, "Pond 5×5");
await mark(tab, "A1", "middle");
await tab.click(await signOfRow(2), "middle");

// The page gets time to change, if it's going to.
await sleep(500);
const seen = await tab.run((key) => ({
  hour: document.querySelector(".hour[aria-pressed=true]").ariaLabel,
  marks: JSON.parse(localStorage.getItem(key)).entries.map((it) => it.marks),
  heading: document.querySelector(".message h2").textContent,
  canUndo: !document.querySelector("[aria-label=Undo]").disabled,
}), saveKey);
assert.deepEqual(seen, { hour: "Noon", marks: [justB2], heading: "Row 5 at noon", canUndo: true });

// Those clicks were well aimed, since the main button acts in the same places.
await tab.click(await signOfRow(2));
await untilShown(tab, "Row 2 at noon");
await mark(tab, "A1");
await untilShown(tab, "2 of 6 skaters seated");
await browser.kill();
