#!/usr/bin/env node
// Plays the built page while its host is slow to send the synthesizer.
import assert from "node:assert/strict";
import { setTimeout as sleep } from "node:timers/promises";
import { withSite } from "./helpers/chromium.mjs";
import { loopSwitch, play, playOrStop, untilAt, untilOver } from "./helpers/controls.mjs";
import { drawBelow } from "./helpers/draw.mjs";
import { notesOnceReady, notesPlayed, openListening, untilReadyFor } from "./helpers/ear.mjs";

const phrase = "phrase=Bb2,D3,F3,Bb3";
const notes = ["B♭2", "D3", "F3", "B♭3"];

// Each way to have the page play "Bb2 D3", and the notes that it begins with.
const starts = [
  { fragment: "phrase=Bb2,D3", target: playOrStop, begins: ["B♭2", "D3"] },
  { fragment: "loop&phrase=Bb2,D3", target: playOrStop, begins: ["B♭2", "D3", "B♭2"] },
  { fragment: "phrase=Bb2,D3", target: "#entry-1 .note", begins: ["D3"] },
  { fragment: "phrase=Bb2,D3", target: "#entry-0 .join", begins: ["B♭2"] },
];

const stops = {
  Stop: (tab) => tab.click(playOrStop),
  "the Loop switch": (tab) => tab.click(loopSwitch),
  "an example": (tab) => tab.click(".examples button"),
  "a press on the chart": (tab) => tab.click("#chart"),
  "another window": (tab) => tab.run(() => dispatchEvent(new Event("blur"))),
};

// Runs in the tab. The sound card wakes this long after the synthesizer has loaded.
function wakeLate(milliseconds) {
  const sleep = (time) => new Promise((resolve) => setTimeout(resolve, time));
  window.AudioContext = class extends AudioContext {
    constructor() {
      super();
      this.suspend();
    }

    async resume() {
      while (this.ear.connectedAt === undefined) await sleep(10);
      await sleep(milliseconds);
      return super.resume();
    }
  };
}

const saysLoading = () => /sound is loading/.test(document.body.innerText);

// The notices that are on the chart, and those that are beside Stop.
const notices = async (tab) => [await tab.texts(".surface .notice"), await tab.texts(".waiting p")];
const loading = "The sound is loading…";

await withSite(async (open, host) => {
  async function openLate(fragment, milliseconds) {
    host.answer = () => {};
    const tab = await openListening(open, `/#${fragment}`);
    host.answer = () => sleep(milliseconds);
    return tab;
  }

  for (const late of [600, 3000]) {
    const tab = await openLate(phrase, late);
    assert.deepEqual(await play(tab), notes, `Play, with the host ${late} ms late`);
    await tab.close();
  }

  const looped = await openLate(`loop&${phrase}`, 600);
  await looped.click(playOrStop);
  for (const entry of [3, 1]) await untilAt(looped, entry);
  assert.deepEqual((await notesPlayed(looped)).slice(0, 5), [...notes, notes[0]]);
  await looped.close();

  const pressed = await openLate(phrase, 3000);
  assert.deepEqual(await play(pressed, "#entry-2 .note"), ["F3"]);
  await pressed.close();

  // A breath doesn't wait. The chart says why it's silent, and it's heard once the host answers.
  const blown = await openLate(phrase, 3000);
  await blown.space("keyDown");
  await sleep(1500);
  assert.deepEqual(await notices(blown), [[loading], []]);
  assert.deepEqual(await notesOnceReady(blown), ["B♭3"]);
  assert.deepEqual(await notices(blown), [[], []]);
  await blown.close();

  const waiting = await openLate(phrase, 3000);
  await waiting.click(playOrStop);
  await sleep(400);
  assert.deepEqual(await notices(waiting), [[], [loading]]);
  await waiting.close();

  // However it's started, and whenever the host answers, it's heard from its first note.
  for (const { fragment, target, begins } of starts) {
    const late = 200 + drawBelow(1300);
    const tab = await openLate(fragment, late);
    await tab.click(target);
    if (fragment.startsWith("loop")) for (const it of [1, 0, 1]) await untilAt(tab, it);
    else await untilOver(tab);
    const played = await notesPlayed(tab);
    const report = `${target} at #${fragment}, ${late} ms late, played ${played}`;
    assert.deepEqual(played.slice(0, begins.length), begins, report);
    await tab.close();
  }

  // However it's stopped while it waits, it never sounds.
  for (const [way, stop] of Object.entries(stops)) {
    const { fragment, target } = starts[drawBelow(starts.length)];
    const tab = await openLate(fragment, 0);
    const held = Promise.withResolvers();
    host.answer = () => held.promise;
    await tab.click(target);
    await sleep(drawBelow(1000));
    assert(await tab.run(saysLoading), `${target} doesn't say that it's waiting`);
    assert.deepEqual(await notesPlayed(tab), []);
    await stop(tab);
    await untilOver(tab);
    await tab.run(() => new Promise(requestAnimationFrame));
    assert(!(await tab.run(saysLoading)), `the notice outlasts ${way}`);
    await notesPlayed(tab);

    held.resolve();
    await untilReadyFor(tab, 0.8);
    assert.deepEqual(await notesPlayed(tab), [], `${target} plays after ${way}`);
    await tab.close();
  }

  // A sound card can be slow too. If it hasn't woken in time, the whole phrase is silent.
  for (const [late, expected] of [[1000, notes], [3600, notes.map((it) => `${it} (silent)`)]]) {
    const tab = await openLate(phrase, 0);
    await tab.run(wakeLate, late);
    assert.deepEqual(await play(tab), expected, `with the sound card ${late} ms late`);
    await tab.close();
  }
});
