#!/usr/bin/env node
// Kills a real browser, reopens the game and acts as soon as the ice appears.
import assert from "node:assert/strict";
import { execFileSync } from "node:child_process";
import fs from "node:fs";
import { setTimeout as sleep } from "node:timers/promises";
import { Browser, newProfile, serve } from "../test/browser/chromium.mjs";
import {
  expectWorkIsBack, mark, press, saveKey, twoCrosses, winAndGoOn,
} from "../test/browser/game.mjs";

execFileSync("stet", ["build", "-o", "tmp/crash_site"], { stdio: "inherit" });
const site = await serve("tmp/crash_site");

// Chromium writes its first save to disk within a few seconds, and the next a minute later.
const crashed = newProfile();
const doomed = new Browser(crashed);
const first = await doomed.newTab();
await first.visit(site);
await mark(first, "B1");
await sleep(9_000);
await winAndGoOn(first);
await sleep(25_000);
await doomed.kill();

const acts = {
  "a click on A5": (tab) => mark(tab, "A5"),
  "Next puzzle": (tab) => press(tab, "Next puzzle"),
};

for (const rate of [4, 1]) {
  for (const [name, act] of Object.entries(acts)) {
    console.log(`${name}, at 1/${rate} of the processor's speed`);
    const profile = newProfile();
    fs.cpSync(crashed, profile, { recursive: true, filter: (file) => !file.includes("Singleton") });
    const browser = new Browser(profile);
    const tab = await browser.newTab();
    await tab.visit(`${site}/blank`);
    const left = await tab.run((key) => localStorage.getItem(key), saveKey);
    assert(!left?.includes(twoCrosses), "the crash took nothing, so this shows nothing");

    await tab.send("Emulation.setCPUThrottlingRate", { rate });
    await tab.visit(site);
    await act(tab);
    await expectWorkIsBack(tab, site);
    await browser.kill();
  }
}
