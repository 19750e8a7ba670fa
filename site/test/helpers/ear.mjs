// Listens to what the built page sends to the loudspeaker.
import assert from "node:assert/strict";

// Runs in the tab. It stands for a sound card of this rate, and records all that's sent to it.
export function record(sampleRate) {
  window.AudioContext = class extends AudioContext {
    constructor() {
      super({ sampleRate });
      window.ear = this.ear = new AnalyserNode(this, { fftSize: 16384 });
    }
  };

  const connect = AudioNode.prototype.connect;
  AudioNode.prototype.connect = function (target, ...rest) {
    const { destination, ear, currentTime } = this.context;
    if (target === destination) connect.call(this, ear).connectedAt = currentTime;
    return connect.call(this, target, ...rest);
  };
}

export const peak = (samples) => Math.max(...samples.map(Math.abs));

// The shortest time, in samples, after which the sound repeats.
export function period(samples) {
  const half = samples.slice(0, samples.length / 2);
  const unlike = (lag) => half.reduce((sum, it, i) => sum + (it - samples[i + lag]) ** 2, 0);
  let before = 0, here = unlike(1), worst = 0;
  for (let lag = 1; lag < half.length; lag++) {
    const after = unlike(lag + 1);
    worst = Math.max(worst, here);

    // The true dip is between two samples, at the bottom of a parabola through these three.
    if (here < worst / 10 && here <= before && here < after) {
      return lag + (before - after) / (2 * (before - 2 * here + after));
    }

    [before, here] = [here, after];
  }

  assert.fail("the sound has no pitch");
}

const rate = 16_000;

// In seconds, by the audio's own clock, so that a busy machine makes no difference.
const timeToSpeak = 0.12;
const timeToFade = 0.5;

// Runs in the tab. At every frame, it keeps the note that's shown and the latest samples.
function film() {
  window.framesSeen = [];
  const samples = new Float32Array(16384);
  const text = (selector) => document.querySelector(selector).textContent;
  (function keepFrame() {
    const time = window.ear?.context.currentTime ?? 0;
    window.ear?.getFloatTimeDomainData(samples);
    framesSeen.push({
      time,
      name: text(".readout .state b") === "Silent" ? null : text(".readout .name"),
      hertz: Number(text(".readout .sum").match(/([\d.]+) Hz/)[1]),
      samples: window.ear?.context.state === "running" ? samples.slice(-512) : [0],
    });
    requestAnimationFrame(keepFrame);
  })();
}

// Opens an address in a tab that `notesPlayed` can be asked about.
export async function openListening(open, address) {
  const tab = await open(address, record, rate);
  await tab.run(film);
  return tab;
}

function isHeard({ samples, hertz }) {
  return peak(samples) > 0.05 && Math.abs(1200 * Math.log2(rate / period(samples) / hertz)) < 100;
}

// Each note that the page has shown since the last call. It's just its name if the loudspeaker had
// it all the while. Any sound that the page didn't show is a failure.
export async function notesPlayed(tab) {
  const frames = await tab.run(() =>
    framesSeen.splice(0).map((frame) => ({ ...frame, samples: [...frame.samples] })),
  );
  const stretches = [];
  for (const frame of frames) {
    if (stretches.at(-1)?.[0].name === frame.name) stretches.at(-1).push(frame);
    else stretches.push([frame]);
  }

  return stretches.flatMap((stretch) => {
    const { name, time, hertz } = stretch[0];
    const after = (seconds) => stretch.filter((frame) => frame.time > time + seconds);
    if (name === null) {
      assert(after(timeToFade).every((it) => peak(it.samples) < 0.01), "a silent horn sounds");
      return [];
    }

    if (stretch.every((it) => peak(it.samples) === 0)) return `${name} (silent)`;

    // A pitch that's on the move can't be measured.
    const steady = after(timeToSpeak).filter((frame) => frame.hertz === hertz);
    return steady.every(isHeard) ? name : `${name} (in part)`;
  });
}

// Waits until the synthesizer has been connected for this many seconds, by the audio's own clock.
export const untilReadyFor = (tab, seconds) =>
  tab.until((it) => ear.context.currentTime > ear.connectedAt + it, seconds);

// A breath doesn't wait for the sound, so this gives the notes that are played once that has come.
export async function notesOnceReady(tab) {
  await untilReadyFor(tab, 0.5);
  await notesPlayed(tab);
  const start = await tab.run(() => ear.context.currentTime);
  await tab.until((end) => ear.context.currentTime > end, start + 0.3);
  return notesPlayed(tab);
}
