#!/usr/bin/env node
// Plays the built page while its host is slow to send the synthesizer.
import assert from "node:assert/strict";
import { setTimeout as sleep } from "node:timers/promises";
import { withSite } from "./helpers/chromium.mjs";
import { notesPlayed, openListening } from "./helpers/ear.mjs";

const phrase = "phrase=Bb2,D3,F3,Bb3";
const notes = ["B♭2", "D3", "F3", "B♭3"];
const playOrStop = ".transport button";

const untilOver = (tab) =>
  tab.until((it) => document.querySelector(it).textContent === "Play", playOrStop);
const untilAt = (tab, entry) =>
  tab.until((it) => document.querySelector(`#entry-${it}[aria-current=true]`) !== null, entry);

await withSite(async (open, host) => {
  async function openLate(fragment, milliseconds) {
    host.answer = () => {};
    const tab = await openListening(open, `/#${fragment}`);
    host.answer = () => sleep(milliseconds);
    return tab;
  }

  for (const late of [600, 3000]) {
    const tab = await openLate(phrase, late);
    await tab.click(playOrStop);
    await untilOver(tab);
    assert.deepEqual(await notesPlayed(tab), notes, `Play, with the host ${late} ms late`);
    await tab.close();
  }

  const looped = await openLate(`loop&${phrase}`, 600);
  await looped.click(playOrStop);
  for (const entry of [3, 1]) await untilAt(looped, entry);
  assert.deepEqual((await notesPlayed(looped)).slice(0, 5), [...notes, notes[0]]);
  await looped.close();

  const pressed = await openLate(phrase, 3000);
  await pressed.click("#entry-2 .note");
  await untilOver(pressed);
  assert.deepEqual(await notesPlayed(pressed), ["F3"]);
  await pressed.close();
});
