#!/usr/bin/env node
// Gives the built page the longest phrase that it plans, and then longer ones.
import assert from "node:assert/strict";
import { withSite } from "./helpers/chromium.mjs";
import { isOnScreen, loopSwitch, playOrStop } from "./helpers/controls.mjs";

await withSite(async (open) => {
  // The last note is C3, which is only in sixth position, and it draws all 999 Fs out there.
  const tab = await open(`/?phrase=${"F,".repeat(999)}C3`);
  await tab.until(() => document.querySelectorAll(".score li").length === 1000);
  assert.deepEqual(await tab.texts(".score .note b"), Array(1000).fill("6"));
  assert.equal((await tab.texts(".score .join")).length, 999);
  assert.deepEqual(await tab.texts(".summary dd"), ["0 cm", "49 cm", "0"]);

  // A thousand words with a mistake in the middle, and a natural that's 998 notes from its sharp.
  const half = "G3,".repeat(498);
  const marked = await open(`/#phrase=F%233,${half}C2,-,${half}G3,F3`);
  const signs = await marked.texts(".symbol text");
  assert.deepEqual(signs, ["♯", ...Array(997).fill(""), "♮"]);
  assert.deepEqual(await marked.texts(".score li:nth-child(499) .rest"), ["rest"]);

  // Play goes back to the first note from the very end, and the page then follows by the real clock.
  await marked.run(() => scrollTo(0, document.body.scrollHeight));
  await marked.click(playOrStop);
  await marked.until(() => document.querySelector("#entry-40 ~ [aria-current=true]") !== null);
  assert(await marked.run(isOnScreen, ".score [aria-current=true]"));
  assert(await marked.run(isOnScreen, playOrStop));
  assert(!(await marked.run(isOnScreen, "#entry-0")));
  await marked.close();

  // A thousand notes with a smear between each and the next, typed in and then reloaded.
  const glissandi = Array(500).fill("F3~Bb3").join("~");
  const typed = await open("/#phrase=");
  await typed.run((text) => {
    document.querySelector("#phrase").focus();
    document.execCommand("insertText", false, text);
  }, glissandi);
  await typed.until(() => location.hash.length > 3000);
  const reloaded = await open(await typed.run(() => location.pathname + location.hash));
  for (const each of [typed, reloaded]) {
    assert.equal((await each.texts(".score .note b")).join(""), "61".repeat(500));
    assert.equal((await each.texts(".score .granted")).length, 999);
    assert.equal((await each.texts(".smear-line")).length, 999);

    // Each of the 999 moves is 493 mm, and would be 2 mm with both notes in first position.
    assert.deepEqual(await each.texts(".summary dd"), ["49,251 cm", "200 cm", "999", "49,051 cm"]);
    assert.deepEqual(await each.texts(".mistakes p, .refusals p"), []);
  }

  // A lap has one move more, which is no smear.
  await typed.run((it) => document.querySelector(it).click(), loopSwitch);
  await typed.until(() => location.hash.startsWith("#loop"));
  assert.deepEqual(await typed.texts(".summary dd"), ["49,300 cm", "200 cm", "999", "49,100 cm"]);

  // Pinning the very last note to fifth position changes only its word, and loses the last smear.
  await reloaded.run(() => document.querySelector("#entry-999 .note").click());
  await reloaded.until(() => document.querySelector(".choices") !== null);
  await reloaded.run(() => document.querySelector(".choices button:nth-of-type(2)").click());
  const isInField = (text) => document.querySelector("#phrase").value === text;
  await reloaded.until(isInField, `${glissandi}@5`);
  assert.equal((await reloaded.texts(".score .granted")).length, 998);
  assert.equal((await reloaded.texts("#entry-998 .join .refused")).length, 1);
  for (const each of [typed, reloaded]) await each.close();

  // Each F♯4 has three positions to start a lap from. The way back makes the E3 second, not seventh.
  const lap = await open(`/#loop&phrase=${"F%234,".repeat(997)}Bb2,C3,E3`);
  assert.equal((await lap.texts(".score .note b")).join(""), `${"3".repeat(997)}162`);
  await lap.close();

  // A thousand notes with a ♮ each, and every kind of space, come through a link as they were.
  const characters = Array.from({ length: 0x3001 }, (_, code) => String.fromCharCode(code));
  const spaces = characters.filter((it) => /\p{White_Space}/u.test(it) && it !== "\r");
  const words = Array.from({ length: 1000 }, (_, i) => `F♮3${spaces[i % spaces.length]}`);
  const spaced = words.join("");
  const pasted = await open(`/#phrase=${encodeURIComponent(spaced)}`);
  assert.deepEqual(await pasted.texts(".score .note small"), Array(1000).fill("F3"));
  assert(await pasted.run(isInField, spaced));
  await pasted.close();

  const linked = await open(`/#phrase=${"F,".repeat(5000)}`);
  assert.equal((await linked.texts(".score li")).length, 1000);
  assert.deepEqual(await linked.texts(".mistakes p"), [
    "Only the first 1,000 notes are read, so the score leaves out the rest.",
  ]);
});
