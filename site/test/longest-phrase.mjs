#!/usr/bin/env node
// Gives the built page the longest phrase that it plans, and then longer ones.
import assert from "node:assert/strict";
import { withSite } from "./helpers/chromium.mjs";
import { isOnScreen, loopSwitch, playOrStop } from "./helpers/controls.mjs";

// A thousand words with a mistake in the middle, and a natural that's 998 notes from its sharp.
const halfOfGs = "G3,".repeat(498);
const farNatural = `F%233,${halfOfGs}C2,-,${halfOfGs}G3,F3`;

// A thousand notes with a smear between each and the next.
const glissandi = Array(500).fill("F3~Bb3").join("~");

// These run in the tab. A press by script reaches a control that's far off the screen.
const isInField = (text) => document.querySelector("#phrase").value === text;
const press = (selector) => document.querySelector(selector).click();

async function expectGlissandi(tab) {
  assert.equal((await tab.texts(".score .note b")).join(""), "61".repeat(500));
  assert.equal((await tab.texts(".score .granted")).length, 999);
  assert.equal((await tab.texts(".smear-line")).length, 999);

  // Each of the 999 moves is 493 mm, and would be 2 mm with both notes in first position.
  assert.deepEqual(await tab.texts(".summary dd"), ["49,251 cm", "200 cm", "999", "49,051 cm"]);
  assert.deepEqual(await tab.texts(".mistakes p, .refusals p"), []);
}

// Each trial is given a function that opens an address.
const trials = {
  async "the last note decides the position of all the others"(open) {
    // C3 is only in sixth position, and it draws all 999 Fs out there.
    const tab = await open(`/?phrase=${"F,".repeat(999)}C3`);
    await tab.until(() => document.querySelectorAll(".score li").length === 1000);
    assert.deepEqual(await tab.texts(".score .note b"), Array(1000).fill("6"));
    assert.equal((await tab.texts(".score .join")).length, 999);
    assert.deepEqual(await tab.texts(".summary dd"), ["0 cm", "49 cm", "0"]);
  },

  async "a sharp is canceled from far away, and a mistake is a rest"(open) {
    const tab = await open(`/#phrase=${farNatural}`);
    assert.deepEqual(await tab.texts(".symbol text"), ["♯", ...Array(997).fill(""), "♮"]);
    assert.deepEqual(await tab.texts("#entry-498 .rest"), ["rest"]);
  },

  async "Play goes back to the first note from the very end, and the page follows"(open) {
    const tab = await open(`/#phrase=${farNatural}`);
    await tab.run(() => scrollTo(0, document.body.scrollHeight));
    await tab.click(playOrStop);
    await tab.until(() => document.querySelector("#entry-40 ~ [aria-current=true]") !== null);
    assert(await tab.run(isOnScreen, ".score [aria-current=true]"));
    assert(await tab.run(isOnScreen, playOrStop));
    assert(!(await tab.run(isOnScreen, "#entry-0")));
  },

  async "999 smears are granted as they're typed in, and again from their address"(open) {
    const tab = await open("/#phrase=");
    await tab.run((text) => {
      document.querySelector("#phrase").focus();
      document.execCommand("insertText", false, text);
    }, glissandi);
    await tab.until(() => location.hash.length > 3000);
    await expectGlissandi(tab);
    await expectGlissandi(await open(await tab.run(() => location.pathname + location.hash)));
  },

  async "a lap of them has one move more, which is no smear"(open) {
    const tab = await open(`/#phrase=${glissandi}`);
    await tab.run(press, loopSwitch);
    await tab.until(() => location.hash.startsWith("#loop"));
    assert.deepEqual(await tab.texts(".summary dd"), ["49,300 cm", "200 cm", "999", "49,100 cm"]);
  },

  async "a pin on the very last note changes only its word, and loses the last smear"(open) {
    const tab = await open(`/#phrase=${glissandi}`);
    await tab.run(press, "#entry-999 .note");
    await tab.until(() => document.querySelector(".choices") !== null);
    await tab.run(press, ".choices button:nth-of-type(2)");
    await tab.until(isInField, `${glissandi}@5`);
    assert.equal((await tab.texts(".score .granted")).length, 998);
    assert.equal((await tab.texts("#entry-998 .join .refused")).length, 1);
  },

  async "a lap is planned from each of its three starts"(open) {
    // Each F♯4 has three positions. The way back makes the E3 second, and not seventh.
    const tab = await open(`/#loop&phrase=${"F%234,".repeat(997)}Bb2,C3,E3`);
    assert.equal((await tab.texts(".score .note b")).join(""), `${"3".repeat(997)}162`);
  },

  async "a ♮ on every note, and every kind of space, come through a link"(open) {
    const characters = Array.from({ length: 0x3001 }, (_, code) => String.fromCharCode(code));
    const spaces = characters.filter((it) => /\p{White_Space}/u.test(it) && it !== "\r");
    const words = Array.from({ length: 1000 }, (_, i) => `F♮3${spaces[i % spaces.length]}`);
    const spaced = words.join("");
    const tab = await open(`/#phrase=${encodeURIComponent(spaced)}`);
    assert.deepEqual(await tab.texts(".score .note small"), Array(1000).fill("F3"));
    assert(await tab.run(isInField, spaced));
  },

  async "the notes past a thousand are left out, and the page says so"(open) {
    const tab = await open(`/#phrase=${"F,".repeat(5000)}`);
    assert.equal((await tab.texts(".score li")).length, 1000);
    assert.deepEqual(await tab.texts(".mistakes p"), [
      "Only the first 1,000 notes are read, so the score leaves out the rest.",
    ]);
  },
};

await withSite(async (open) => {
  for (const [name, trial] of Object.entries(trials)) {
    console.log(name);
    const tabs = [];
    await trial(async (address) => {
      tabs.push(await open(address));
      return tabs.at(-1);
    });
    for (const tab of tabs) await tab.close();
  }
});
