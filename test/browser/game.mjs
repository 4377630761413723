// Steps for the scripts that drive Chromium. They're on the pond, unless they're given another side.
import assert from "node:assert/strict";
import { setTimeout as sleep } from "node:timers/promises";

export const saveKey = "stet-account/:unsent/logbook";

// The pixel that's this many spots right of the disk's middle, and below it.
export function pixel(tab, x, y, side = 5) {
  return tab.until((x, y, side) => {
    const box = document.querySelector("#ice")?.getBoundingClientRect();
    if (!box?.height) return null;
    const scale = Math.floor(Math.min(box.width, box.height) / (side + 2.4));
    return {
      x: box.x + box.width / 2 + (x + 0.2) * scale,
      y: box.y + box.height / 2 + (y + 0.2) * scale,
    };
  }, x, y, side);
}

export function pixelOf(tab, place, side = 5) {
  const middle = (side - 1) / 2;
  return pixel(tab, "ABCDEFGH".indexOf(place[0]) - middle, place[1] - 1 - middle, side);
}

export async function mark(tab, places, button = "left") {
  for (const place of places.split(" ")) await tab.click(await pixelOf(tab, place), button);
}

export async function press(tab, label) {
  await tab.click(await tab.until((label) => {
    const button = [...document.querySelectorAll("button")]
      .find((it) => (it.ariaLabel ?? it.textContent) === label);
    if (!button) return null;
    button.scrollIntoView({ block: "nearest" });
    const box = button.getBoundingClientRect();
    return { x: box.x + box.width / 2, y: box.y + box.height / 2 };
  }, label));
}

export function untilShown(tab, words) {
  return tab.until((words) => document.body.textContent.includes(words), words);
}

export function untilSaved(tab, marks) {
  return tab.until((key, marks) => localStorage.getItem(key)?.includes(marks), saveKey, marks);
}

const answer = ".S.S.....S...S...S......S";
export const twoCrosses = "X...X....................";

// The work that a crash takes: the rest of No. 1 after B1, and two crosses on No. 2.
export async function winAndGoOn(tab) {
  await mark(tab, "D1 E2 D3 C4 E5");
  await press(tab, "Play another");
  await untilShown(tab, "No. 2");

  // The disk settles at dawn meanwhile, but the corners aren't on it.
  await mark(tab, "A1 E1", "right");
  await untilSaved(tab, twoCrosses);
}

// That work comes back, and it's all there after a reload.
export async function expectWorkIsBack(tab, site) {
  await untilSaved(tab, twoCrosses);

  // The page gets time to save over it, if it's going to.
  await sleep(500);
  await tab.visit(site);
  await untilShown(tab, "No. 2");
  await press(tab, "Previous puzzle");
  await untilShown(tab, "You've solved 1 puzzle on the pond.");
  const { entries } = JSON.parse(await tab.run((key) => localStorage.getItem(key), saveKey));
  assert.deepEqual(entries.filter((it) => it.marks).sort((a, b) => a.number - b.number), [
    { rink: "pond", number: 1, marks: answer, was_solved: true },
    { rink: "pond", number: 2, marks: twoCrosses, was_solved: false },
  ]);
}
