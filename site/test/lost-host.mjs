#!/usr/bin/env node
// Plays the built page while its connection comes and goes.
import assert from "node:assert/strict";
import { withSite } from "./helpers/chromium.mjs";
import { openListening, play } from "./helpers/ear.mjs";

const notes = ["B♭2", "D3", "F3", "B♭3"];
const silent = (names) => names.map((name) => `${name} (silent)`);
const notices = async (tab) => (await tab.texts(".notice, .waiting p")).join(" ");

await withSite(async (open, host) => {
  const tab = await openListening(open, "/#phrase=Bb2,D3,F3,Bb3");
  host.answer = () => "drop";
  assert.deepEqual(await play(tab), silent(notes));
  const notice = await notices(tab);
  host.answer = () => {};
  assert.deepEqual(await play(tab), notes);
  assert.equal(await notices(tab), "");
  assert.match(notice, /^There's no sound\..*connection/);
  assert.doesNotMatch(notice, /Web Audio|address/);
  await tab.close();

  const mute = await openListening(open, "/#phrase=Bb2,D3,F3,Bb3");
  await mute.run(() => delete window.AudioContext);
  assert.deepEqual(await play(mute), silent(notes));
  assert.match(await notices(mute), /^There's no sound\. It needs Web Audio/);
  await mute.close();
});
