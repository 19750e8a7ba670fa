// Finds the built page's controls, presses them, and waits for what they start.
import { notesPlayed } from "./ear.mjs";

// Play and Stop are the same button.
export const playOrStop = ".transport button";
export const loopSwitch = "[role=switch]";

// Runs in the tab. The screen is the visual viewport, which a pinch makes smaller than the window.
export function isOnScreen(selector) {
  const box = document.querySelector(selector).getBoundingClientRect();
  const { offsetLeft, offsetTop, width, height } = visualViewport;
  const [left, top] = [box.left - offsetLeft, box.top - offsetTop];
  return left >= 0 && top >= 0 && left + box.width <= width && top + box.height <= height;
}

// Waits until the score lights this note, counting from 0.
export const untilAt = (tab, entry) =>
  tab.until((it) => document.querySelector(`#entry-${it}[aria-current=true]`) !== null, entry);

export const untilOver = (tab) =>
  tab.until((it) => document.querySelector(it).textContent === "Play", playOrStop);

// Presses Play, a note or a mark in a listening tab, and gives the notes once it has ended.
export async function play(tab, target = playOrStop) {
  await tab.click(target);
  await untilOver(tab);
  return notesPlayed(tab);
}
