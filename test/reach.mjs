#!/usr/bin/env node
// Swipes alone bring every button under a finger, whichever way a phone is held.
import { Browser, newProfile, serve } from "./browser/chromium.mjs";
import { openOnPhone, swipeTo, tapButton } from "./browser/phone.mjs";

const site = await serve(process.env.SITE);

const pond = (fields) => JSON.stringify({ entries: [{ rink: "pond", number: 1, ...fields }] });

// Between them, these have every button. Each has a save, a button to press, one that then shows,
// and the part of the page to try.
const states = [
  [null, "Hint", "Mark it"],
  [pond({ marks: ".".repeat(25), trial: "...............S.........", supposed: 15 }), null, "Keep"],
  [pond({ marks: ".S.S.....S...S...S......S", was_solved: true }), null, "Play another"],
  [null, "No. 1", "Cancel", ".puzzle-number"],
  [null, "How to play", "Back to the ice", "dialog[open]"],
  ["nonsense", null, "Dismiss", ".toast"],
];

const sideways = [[568, 240], [800, 280], [915, 330]];
const upright = [[320, 480], [390, 800]];

async function tryPhone([width, height]) {
  const browser = new Browser(newProfile());
  const tab = await browser.newTab();
  for (const [save, pressed, shown, part = "body"] of states) {
    try {
      await openOnPhone(tab, site, width, height, save);
      if (pressed) await tapButton(tab, pressed);
      const labels = await tab.until((part, shown) => {
        const buttons = [...document.querySelectorAll(`${part} button`)];
        const labels = buttons.map((it) => it.ariaLabel ?? it.textContent);
        return labels.includes(shown) && labels;
      }, part, shown);

      for (const label of labels) await swipeTo(tab, label);
    } catch (error) {
      console.error(`At ${width} by ${height}, with "${shown}" showing: ${error.message}`);
      process.exitCode = 1;
    }
  }

  await browser.kill();
}

// A swipe is mostly waiting, so the phones are tried side by side.
await Promise.all([...sideways, ...upright].map(tryPhone));
