// Steps for a phone. A page test's steps scroll to their target by themselves, and these never do.
import assert from "node:assert/strict";
import { pixel } from "./game.mjs";

export async function openOnPhone(tab, site, width, height) {
  await tab.becomePhone(width, height);
  await tab.visit(`${site}/blank`);
  await tab.send("Storage.clearDataForOrigin", { origin: site, storageTypes: "all" });
  await tab.visit(site);
  await pixel(tab, 0, 0);
}

// The middle of the button or the title with these words, and whether a finger can touch it there.
function find(tab, label) {
  return tab.until((label) => {
    const found = [...document.querySelectorAll("h1, button")]
      .find((it) => (it.ariaLabel ?? it.textContent) === label);
    if (!found) return null;
    const box = found.getBoundingClientRect();
    const [x, y] = [box.x + box.width / 2, box.y + box.height / 2];
    const isInSight = 0 <= box.top && box.bottom <= innerHeight;
    const isOnTop = found.disabled || found.contains(document.elementFromPoint(x, y));
    return { x, y, isInReach: isInSight && isOnTop, height: innerHeight };
  }, label);
}

// Swipes this far from the left, which is where the picture has its woods.
export async function swipeTo(tab, label, left = 30) {
  for (let swipes = 0; swipes < 12; swipes++) {
    const { x, y, isInReach, height } = await find(tab, label);
    if (isInReach) return { x, y };
    const down = (y < height / 2 ? 0.45 : -0.45) * height;
    await tab.swipe({ x: left, y: height / 2 }, { x: left, y: height / 2 + down });
  }

  assert.fail(`no swipe brings ${label} within reach`);
}

export async function tapButton(tab, label) {
  await tab.tap(await swipeTo(tab, label));
}

export function look(tab) {
  return tab.run(() => ({
    hour: document.querySelector(".hour[aria-pressed=true]").ariaLabel,
    isBlank: document.querySelector("[aria-label='Clear the ice']").disabled,
    scrolled: scrollY,
  }));
}
