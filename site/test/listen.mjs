#!/usr/bin/env node
// Plays the built page, and measures the samples that reach the loudspeaker. A page test can't,
// since it has no audio thread.
import assert from "node:assert/strict";
import { withSite } from "./helpers/chromium.mjs";
import { playOrStop } from "./helpers/controls.mjs";
import { peak, period, record } from "./helpers/ear.mjs";

// These come from the physics and from concert pitch, and not from the page's code.
const closedTube = 343 / (2 * 2.943);
const concert = (midi) => 440 * 2 ** ((midi - 69) / 12);
const centsAllowed = 2;

// This waits by the audio's own clock, so a busy machine only makes it take longer.
async function listen(tab, state) {
  await tab.until((it) => document.querySelector(".readout .state b").textContent === it, state);
  await tab.until(() => window.ear?.context.state === "running");
  await tab.until(() => document.querySelector(".notice") === null);
  const start = await tab.run(() => ear.context.currentTime);
  await tab.until((end) => ear.context.currentTime > end, start + 1.2);
  return tab.run(() => {
    const samples = new Float32Array(ear.fftSize);
    ear.getFloatTimeDomainData(samples);
    return { samples: [...samples], rate: ear.context.sampleRate };
  });
}

async function expectPitch(tab, what, hertz) {
  const { samples, rate } = await listen(tab, "Locked in");
  assert(peak(samples) > 0.1 && peak(samples) < 0.9, `${what} peaks at ${peak(samples)}`);
  const heard = rate / period(samples);
  const report = `${what}, sampled at ${rate}: ${heard.toFixed(2)} Hz for ${hertz.toFixed(2)}`;
  assert(Math.abs(1200 * Math.log2(heard / hertz)) < centsAllowed, report);
  console.log(report);
}

const dot = (tab, harmonic, position) =>
  tab.middleOf(`[data-spot='${harmonic}/${position}'] circle`);

await withSite(async (open) => {
  for (const rate of [44_100, 48_000]) {
    const tab = await open(`/?phrase=A3${"-".repeat(300)}`, record, rate);
    await tab.space("keyDown");
    await expectPitch(tab, "the first breath", 4 * closedTube);
    await tab.space("keyUp");

    const top = await dot(tab, 10, 1);
    await tab.mouse("mousePressed", { ...top, y: top.y + 12 });
    await expectPitch(tab, "loose lips on the top rung", 10 * closedTube);
    await tab.mouse("mouseMoved", await dot(tab, 10, 6));
    await expectPitch(tab, "a smear to A4", 440);
    const bottom = await dot(tab, 1, 7);
    await tab.mouse("mouseMoved", bottom);
    await expectPitch(tab, "a crack to E1", concert(28));
    await tab.mouse("mouseReleased", bottom);
    assert(peak((await listen(tab, "Silent")).samples) < 0.001, "the note outlasts the breath");

    await tab.click(playOrStop);
    await expectPitch(tab, "a phrase's A3", 220);
    await tab.close();
  }

  // A browser with no Web Audio is told so, and can still play the chart.
  const mute = await open("/", () => delete window.AudioContext);
  await mute.space("keyDown");
  await mute.until(() => document.querySelector(".notice[role=alert]") !== null);
  assert.match((await mute.texts(".notice"))[0], /^There's no sound\./);
  assert.deepEqual(await mute.texts(".readout .state b"), ["Locked in"]);
});
