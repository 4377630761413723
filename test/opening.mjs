#!/usr/bin/env node
// Whatever is done while the page opens, all that a crash took comes back. The database that has
// its copy is kept busy meanwhile, as by a slow disk, so that every act is sure to be early.
import assert from "node:assert/strict";
import { Browser, newProfile, serve } from "./browser/chromium.mjs";
import {
  expectWorkIsBack, mark, press, saveKey, twoCrosses, untilSaved, untilShown, winAndGoOn,
} from "./browser/game.mjs";

const site = await serve(process.env.SITE);
const browser = new Browser(newProfile());
const disk = await browser.newTab();
const tab = await browser.newTab();
await tab.send("Emulation.setDeviceMetricsOverride", {
  width: 390, height: 800, deviceScaleFactor: 1, mobile: false,
});
await disk.visit(`${site}/blank`);

await disk.run(() => {
  const answerTo = (request) => new Promise((it) => (request.onsuccess = () => it(request.result)));

  // Whether a database has these marks. With `holds`, that one can't be read until it's let go.
  window.findCopy = async (marks, holds) => {
    for (const { name } of await indexedDB.databases()) {
      const database = await answerTo(indexedDB.open(name));
      const names = [...database.objectStoreNames];
      const transaction = database.transaction(names, "readwrite");
      const stores = names.map((it) => transaction.objectStore(it));
      database.close();
      const rows = await Promise.all(stores.map((store) => answerTo(store.getAll())));
      const text = JSON.stringify(rows, (_, value) => (value instanceof Map ? [...value] : value));
      if (!text.includes(marks)) continue;
      window.isHeld = holds;
      (async () => { while (window.isHeld) await answerTo(stores[0].count()); })();
      return true;
    }
  };
});

const justB1 = ".S.......................";
const untilCopied = (marks) => disk.until((it) => findCopy(it, false), marks);
const holdCopy = (marks) => disk.until((it) => findCopy(it, true), marks);
const letCopyGo = () => disk.run(() => (window.isHeld = false));

async function startWithB1() {
  await tab.visit(`${site}/blank`);
  await tab.send("Storage.clearDataForOrigin", { origin: site, storageTypes: "all" });
  await tab.visit(site);
  await mark(tab, "B1");
  await untilCopied(justB1);
}

// A crash sets localStorage back and leaves the databases alone, as slow/crash.mjs shows.
async function crash(leftSave) {
  await startWithB1();
  const left = await tab.run(() => ({ ...localStorage }));
  if (leftSave) left[saveKey] = leftSave;
  await winAndGoOn(tab);
  await untilCopied(twoCrosses);
  await tab.visit(`${site}/blank`);
  await holdCopy(twoCrosses);
  await tab.run((left) => Object.assign(localStorage, left), left);
}

const pressAll = async (...labels) => { for (const label of labels) await press(tab, label); };

const acts = {
  "nothing": { act: () => untilShown(tab, "1 of 6 skaters seated") },
  "a move": { act: () => mark(tab, "A5") },
  "another puzzle": { act: () => pressAll("Next puzzle") },
  "another rink, and back": { act: () => pressAll("Cove 6×6", "Pond 5×5") },
  "a typed number": {
    async act() {
      await press(tab, "No. 1");
      await tab.until(() => document.activeElement.id === "typed-number");
      await tab.send("Input.insertText", { text: "12" });
      await press(tab, "Go");
      await untilShown(tab, "No. 12");
    },
  },
  "a hint, and clearing": { act: () => pressAll("Hint", "Mark it", "Clear the ice") },
  "a trial": {
    async act() {
      await press(tab, "Suppose");
      await mark(tab, "A5");
      await pressAll("Rule it out", "Undo", "Redo");
    },
  },
  "the very moves that were lost, taken back": {
    async act() {
      await press(tab, "Next puzzle");
      await mark(tab, "A1 E1", "right");
      await press(tab, "Undo");
    },
  },
  "opening on a damaged save": {
    leftSave: `{"entries":[7,{"rink":"pond","number":1,"marks":".S"}]}`,
    act: () => untilShown(tab, "1 of 6 skaters seated"),
  },
  "opening on a win that has yet to be counted": {
    leftSave: `{"entries":[{"rink":"pond","number":1,"marks":".S.S.....S...S...S......S"}]}`,
    act: () => untilShown(tab, "You've solved 1 puzzle"),
  },
};

for (const [name, { leftSave, act }] of Object.entries(acts)) {
  try {
    await crash(leftSave);
    await tab.visit(site);
    await act();
    const saved = await tab.run((key) => localStorage.getItem(key), saveKey);
    assert(!saved.includes(twoCrosses), "the work came back too soon for this to show anything");
    await letCopyGo();
    await expectWorkIsBack(tab, site);
  } catch (error) {
    console.error(`Work was lost by ${name}: ${error.message}`);
    process.exitCode = 1;
    await letCopyGo();
  }
}

// When there was no crash, an early move shows at once, and is saved.
await startWithB1();
await tab.visit(`${site}/blank`);
await holdCopy(justB1);
await tab.visit(site);
await mark(tab, "A5");
await untilShown(tab, "2 of 6 skaters seated");
await letCopyGo();
await untilSaved(tab, ".S..................S....");

// The game saves without databases, and plays without any storage.
async function openWithout(name) {
  const source = `Object.defineProperty(window, "${name}", {
    get() { throw new DOMException("blocked", "SecurityError"); },
  })`;
  await tab.send("Page.addScriptToEvaluateOnNewDocument", { source });
  await tab.visit(site);
}

await openWithout("indexedDB");
await mark(tab, "E5");
await untilSaved(tab, ".S..................S...S");
await openWithout("localStorage");
await mark(tab, "A1 E5");
await untilShown(tab, "2 of 6 skaters seated");
await untilShown(tab, "Your changes couldn't be saved on this device.");
await browser.kill();
