#!/usr/bin/env node
// Plays the built page on a phone that's pinched and dragged. A page test can't see a pinch.
import assert from "node:assert/strict";
import { withSite } from "./helpers/chromium.mjs";
import { isOnScreen, playOrStop, untilAt } from "./helpers/controls.mjs";
import { drawBelow } from "./helpers/draw.mjs";

// Runs in the tab. Gives where the screen is on the page, and how far it's zoomed.
const view = () => ["pageLeft", "pageTop", "scale"].map((it) => visualViewport[it].toFixed(1));

// Gives the function's answer at each frame, until the phrase has moved on by this many notes.
async function atEachFrame(tab, notes, question, ...args) {
  const watch = `async (notes, args) => {
    const answers = new Set();
    for (let lit = null; notes >= 0; await new Promise(requestAnimationFrame)) {
      const now = document.querySelector(".score [aria-current=true]");
      if (now !== lit) [lit, notes] = [now, notes - 1];
      answers.add(String((${question})(...args)));
    }
    return [...answers];
  }`;
  return tab.run(watch, notes, args);
}

// Fingers go from one set of points to another, and rest there so that the page isn't flung.
async function touch(tab, from, to) {
  function send(type, points) {
    const touchPoints = points.map(([x, y], id) => ({ x, y, id }));
    return tab.send("Input.dispatchTouchEvent", { type, touchPoints });
  }

  const before = await tab.run(view);
  await send("touchStart", from);
  for (let step = 1; step <= 10; step++) {
    const part = Math.min(step / 5, 1);
    await send("touchMove", from.map((at, i) => at.map((it, j) => it + (to[i][j] - it) * part)));
    await tab.run(() => new Promise(requestAnimationFrame));
  }

  await send("touchEnd", []);
  assert.notDeepEqual(await tab.run(view), before, "the touch didn't move the page");
}

// Gives a phone at top speed, with Play in the middle of the screen at this zoom.
async function openPhone(open, phrase, { width = 390, height, scale }) {
  const tab = await open(`/#loop&phrase=${phrase}`);
  const size = { width, height, deviceScaleFactor: 1, mobile: true };
  await tab.send("Emulation.setDeviceMetricsOverride", size);
  await tab.send("Emulation.setTouchEmulationEnabled", { enabled: true });
  await tab.send("Emulation.setPageScaleFactor", { pageScaleFactor: scale });
  await tab.run((it) => {
    const speed = Object.assign(document.querySelector(".speed input"), { value: 175 });
    speed.dispatchEvent(new Event("input", { bubbles: true }));
    document.querySelector(it).scrollIntoView({ block: "center" });
  }, playOrStop);
  return tab;
}

async function pressPlay(tab) {
  assert(await tab.run(isOnScreen, playOrStop));
  await tab.run((it) => document.querySelector(it).focus({ preventScroll: true }), playOrStop);
  const enter = { key: "Enter", text: "\r", windowsVirtualKeyCode: 13 };
  for (const type of ["keyDown", "keyUp"]) {
    await tab.send("Input.dispatchKeyEvent", { type, ...enter });
  }
}

const drag = (tab, x, y) => touch(tab, [[100, 330]], [[100 + x, 330 + y]]);

function pinch(tab, from, to) {
  const fingers = (gap) => [[195 - gap / 2, 330], [195 + gap / 2, 330]];
  return touch(tab, fingers(from), fingers(to));
}

// Each way to move the page by hand, and the zooms that it can start from.
const moves = {
  "a drag up": [(tab) => drag(tab, 0, -60), [1.05, 1.5]],
  "a drag down": [(tab) => drag(tab, 0, 60), [1.2, 1.7, 3]],
  "a drag sideways": [(tab) => drag(tab, -60, 0), [1.5, 2]],
  "a pinch in": [(tab) => pinch(tab, 100, 200), [1]],
  "a pinch right out": [(tab) => pinch(tab, 300, 40), [1.5, 2]],
  "a pinch in and out": [(tab) => pinch(tab, 100, 200).then(() => pinch(tab, 300, 40)), [1]],
};

// A short lap that's too much for a short screen.
const tallRows = "E1,D5,".repeat(4);

// Stop stays on the screen for a lap, and after the move the page stays put for another.
async function tryMove(tab, lap, move, report) {
  await pressPlay(tab);
  const wasOnScreen = await atEachFrame(tab, lap, isOnScreen, playOrStop);
  assert.deepEqual(wasOnScreen, ["true"], `Stop is lost ${report}`);
  await move(tab);
  const left = await tab.run(view);
  assert.deepEqual(await atEachFrame(tab, lap, view), [String(left)], `the page jumps ${report}`);
}

async function tryLongLoop(open) {
  const long = await openPhone(open, "Bb2,C3,D3,".repeat(16), { height: 800, scale: 2 });
  await tryMove(long, 48, (tab) => drag(tab, 0, 80), "in a long loop");
}

async function tryEachMove(open) {
  // A phone's own page zoom makes the window narrower than the page can be.
  const narrow = await openPhone(open, tallRows, { width: 195, height: 360, scale: 1 });
  await tryMove(narrow, 8, (tab) => drag(tab, -60, 0), "with the browser's own zoom");
  await narrow.close();

  for (const [name, [move, scales]] of Object.entries(moves)) {
    const scale = scales[drawBelow(scales.length)];
    const tab = await openPhone(open, tallRows, { height: 360, scale });
    await tryMove(tab, 8, move, `with ${name}, from a zoom of ${scale}`);

    // With no zoom, the next Play is followed again.
    if (await tab.run(() => visualViewport.scale === 1)) {
      for (const _ of ["Stop", "Play"]) await pressPlay(tab);
      await untilAt(tab, 5);
      await tab.until(isOnScreen, "#entry-5");
    }

    await tab.close();
  }
}

// Both mostly wait for the real clock.
await Promise.all([withSite(tryLongLoop), withSite(tryEachMove)]);
