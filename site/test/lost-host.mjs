#!/usr/bin/env node
// Plays the built page while its connection comes and goes.
import assert from "node:assert/strict";
import { withSite } from "./helpers/chromium.mjs";
import { play, playOrStop, untilOver } from "./helpers/controls.mjs";
import { drawBelow } from "./helpers/draw.mjs";
import { notesOnceReady, notesPlayed, openListening } from "./helpers/ear.mjs";

const notes = ["B♭2", "D3", "F3", "B♭3"];
const silent = (names) => names.map((name) => `${name} (silent)`);
const notices = async (tab) => (await tab.texts(".notice, .waiting p")).join(" ");

async function breathe(tab) {
  await tab.run(() => document.querySelector("#chart").focus());
  await tab.space("keyDown");
  const played = await notesOnceReady(tab);
  await tab.space("keyUp");
  return played;
}

// Each way to ask for a sound in the phrase "Bb3 Bb3", and what it plays.
const pressPlay = { press: (tab) => play(tab), names: ["B♭3", "B♭3"] };
const pressNote = { press: (tab) => play(tab, "#entry-1 .note"), names: ["B♭3"] };
const holdSpace = { press: breathe, names: ["B♭3"] };

// Plays, and stops once the host has the request, which it meets with this answer.
async function giveUpWaiting(tab, host, answer) {
  const asked = Promise.withResolvers();
  host.answer = () => (asked.resolve(), answer);
  await tab.click(playOrStop);
  await asked.promise;
  await tab.click(playOrStop);
}

async function dropAgainAndAgain(tab, host) {
  // A breath can't be one of these, since `breathe` waits for a sound that isn't going to come.
  const presses = [pressPlay, pressNote];
  host.answer = () => "drop";
  for (let left = 2 + drawBelow(2); left > 0; left--) {
    const { press, names } = presses[drawBelow(presses.length)];
    assert.deepEqual(await press(tab), silent(names));
    assert.match(await notices(tab), /connection/);
  }
}

async function comeBackMidPhrase(tab, host) {
  host.answer = () => "drop";
  await tab.click(playOrStop);
  await tab.until(() => document.querySelector(".notice") !== null);
  host.answer = () => {};
  await untilOver(tab);
  assert.deepEqual(await notesPlayed(tab), silent(["B♭3", "B♭3"]));
}

async function refuseAfterNextPress(tab, host) {
  const held = Promise.withResolvers();
  await giveUpWaiting(tab, host, held.promise);
  return () => setTimeout(held.resolve, 500, "refuse");
}

const neverAnswer = (tab, host) => giveUpWaiting(tab, host, new Promise(() => {}));

// Each way for a connection to fail, and the press that comes after it. An outage that returns a
// function has more to do at that press. Any press would do, so they take turns, and each is tried.
const outages = [
  [dropAgainAndAgain, holdSpace],
  [comeBackMidPhrase, pressPlay],
  [refuseAfterNextPress, pressNote],
  [neverAnswer, holdSpace],
];

// Each of these runs in the tab, and takes away something else that sound needs.
const lacks = [
  [() => delete window.AudioContext, /^There's no sound\. It needs Web Audio/],
  [() => delete window.AudioWorkletNode, /^There's no sound\. It needs Web Audio/],
  [
    () => {
      Object.defineProperty(window, "isSecureContext", { value: false });
      delete BaseAudioContext.prototype.audioWorklet;
    },
    /^There's no sound\..* an https or localhost address/,
  ],
  [
    () => (AudioContext.prototype.resume = () => Promise.reject(new DOMException("no device"))),
    /^There's no sound\. The browser wouldn't start it/,
  ],
];

await withSite(async (open, host) => {
  const tab = await openListening(open, "/#phrase=Bb2,D3,F3,Bb3");
  host.answer = () => "drop";
  assert.deepEqual(await play(tab), silent(notes));
  const notice = await notices(tab);
  host.answer = () => {};
  assert.deepEqual(await play(tab), notes);
  assert.equal(await notices(tab), "");
  assert.match(notice, /^There's no sound\..*connection/);
  assert.doesNotMatch(notice, /Web Audio|address/);
  await tab.close();

  // Whatever went wrong, the first press after it's over is heard whole, and leaves no notice.
  for (const [outage, { press, names }] of outages) {
    const tab = await openListening(open, "/#phrase=Bb3,Bb3");
    const atNextPress = await outage(tab, host);
    host.answer = () => {};
    atNextPress?.();
    assert.deepEqual(await press(tab), names, `after the outage ${outage.name}`);
    assert.equal(await notices(tab), "");
    await tab.close();
  }

  // Where sound can't be had, Play runs silently to the end, and the notice has the true reason.
  for (const [takeAway, reason] of lacks) {
    const mute = await openListening(open, "/#phrase=Bb2,D3,F3,Bb3");
    await mute.run(takeAway);
    assert.deepEqual(await play(mute), silent(notes));
    assert.match(await notices(mute), reason);
    assert.doesNotMatch(await notices(mute), /connection/);
    await mute.close();
  }
});
