#!/usr/bin/env node
// Plays the built page on a phone that's pinched and dragged. A page test can't see a pinch.
import assert from "node:assert/strict";
import { withSite } from "./helpers/chromium.mjs";

const stop = ".transport button";

// These run in the tab. What's on the screen is the visual viewport, which a pinch makes smaller.
const view = () => ["pageLeft", "pageTop", "scale"].map((it) => visualViewport[it].toFixed(1));

function isOnScreen(selector) {
  const box = document.querySelector(selector).getBoundingClientRect();
  const { offsetLeft, offsetTop, width, height } = visualViewport;
  const [left, top] = [box.left - offsetLeft, box.top - offsetTop];
  return left >= 0 && top >= 0 && left + box.width <= width && top + box.height <= height;
}

// Gives the function's answer at each frame, until the phrase has moved on by this many notes.
async function atEachFrame(tab, notes, question, ...args) {
  const watch = `async (notes, args) => {
    const answers = new Set();
    for (let lit = null; notes >= 0; await new Promise(requestAnimationFrame)) {
      const now = document.querySelector(".score [aria-current=true]");
      if (now !== lit) [lit, notes] = [now, notes - 1];
      answers.add(String((${question})(...args)));
    }
    return [...answers];
  }`;
  return tab.run(watch, notes, args);
}

// Fingers go from one set of points to another, and rest there so that the page isn't flung.
async function touch(tab, from, to) {
  function send(type, points) {
    const touchPoints = points.map(([x, y], id) => ({ x, y, id }));
    return tab.send("Input.dispatchTouchEvent", { type, touchPoints });
  }

  await send("touchStart", from);
  for (let step = 1; step <= 18; step++) {
    const part = Math.min(step / 10, 1);
    await send("touchMove", from.map((at, i) => at.map((it, j) => it + (to[i][j] - it) * part)));
    await tab.run(() => new Promise(requestAnimationFrame));
  }

  await send("touchEnd", []);
}

// Gives a phone at top speed, with Play in the middle of the screen at this zoom.
async function openPhone(open, scale) {
  const tab = await open(`/#loop&phrase=${"Bb2,C3,D3,".repeat(16)}`);
  const size = { width: 390, height: 800, deviceScaleFactor: 1, mobile: true };
  await tab.send("Emulation.setDeviceMetricsOverride", size);
  await tab.send("Emulation.setTouchEmulationEnabled", { enabled: true });
  await tab.send("Emulation.setPageScaleFactor", { pageScaleFactor: scale });
  await tab.run((it) => {
    const speed = Object.assign(document.querySelector(".speed input"), { value: 175 });
    speed.dispatchEvent(new Event("input", { bubbles: true }));
    document.querySelector(it).scrollIntoView({ block: "center" });
  }, stop);
  return tab;
}

async function pressPlay(tab) {
  assert(await tab.run(isOnScreen, stop));
  await tab.run((it) => document.querySelector(it).focus({ preventScroll: true }), stop);
  const enter = { key: "Enter", text: "\r", windowsVirtualKeyCode: 13 };
  for (const type of ["keyDown", "keyUp"]) {
    await tab.send("Input.dispatchKeyEvent", { type, ...enter });
  }
}

await withSite(async (open) => {
  const tab = await openPhone(open, 2);
  await pressPlay(tab);
  assert.deepEqual(await atEachFrame(tab, 48, isOnScreen, stop), ["true"], "Stop is lost");
  const before = await tab.run(view);
  await touch(tab, [[100, 250]], [[100, 330]]);
  const left = await tab.run(view);
  assert.notDeepEqual(left, before);
  assert.deepEqual(await atEachFrame(tab, 48, view), [String(left)], "the drag is undone");
  await tab.close();
});
