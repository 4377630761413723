// Steps for a phone. A page test's steps scroll to their target by themselves, and these never do.
import assert from "node:assert/strict";
import { pixel, saveKey } from "./game.mjs";

export async function openOnPhone(tab, site, width, height, save = null) {
  await tab.becomePhone(width, height);
  await tab.visit(`${site}/blank`);
  await tab.send("Storage.clearDataForOrigin", { origin: site, storageTypes: "all" });
  if (save) await tab.run((key, save) => localStorage.setItem(key, save), saveKey, save);
  await tab.visit(site);
  await pixel(tab, 0, 0);
}

// The middle of the button or the title with these words, and whether a finger can touch it there.
function find(tab, label) {
  return tab.until((label) => {
    const found = [...document.querySelectorAll("h1, button")]
      .find((it) => (it.ariaLabel ?? it.textContent) === label);
    if (!found) return null;
    const box = found.getBoundingClientRect();
    const [x, y] = [box.x + box.width / 2, box.y + box.height / 2];
    const isInSight = 0 <= box.top && box.bottom <= innerHeight;
    const isOnTop = found.disabled || found.contains(document.elementFromPoint(x, y));
    return { x, y, isInReach: isInSight && isOnTop, height: innerHeight };
  }, label);
}

// Swipes near the left of the picture, where its woods are, or else on an open dialog.
export async function swipeTo(tab, label) {
  const left = await tab.run(() => {
    const surface = document.querySelector("dialog[open]") ?? document.querySelector("#ice");
    return surface.getBoundingClientRect().x + 6;
  });

  for (let swipes = 0; swipes < 20; swipes++) {
    const { x, y, isInReach, height } = await find(tab, label);
    if (isInReach) return { x, y };
    const half = Math.max(-0.4 * height, Math.min((height / 2 - y) / 2, 0.4 * height));
    await tab.swipe({ x: left, y: height / 2 - half }, { x: left, y: height / 2 + half });
  }

  assert.fail(`no swipe brings ${label} within reach`);
}

export async function tapButton(tab, label) {
  await tab.tap(await swipeTo(tab, label));
}

export function look(tab) {
  return tab.run(() => ({
    hour: document.querySelector(".hour[aria-pressed=true]").ariaLabel,
    isBlank: document.querySelector("[aria-label='Clear the ice']").disabled,
    scrolled: scrollY,
  }));
}
