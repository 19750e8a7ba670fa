#!/usr/bin/env node
// Measures the staff's pixels as it's printed, and in high-contrast themes.
import assert from "node:assert/strict";
import { withSite } from "./helpers/chromium.mjs";
import { drawBelow } from "./helpers/draw.mjs";

const forced = (scheme) => ({
  features: [
    { name: "forced-colors", value: "active" },
    { name: "prefers-color-scheme", value: scheme },
  ],
});

// A printer that leaves out backgrounds puts everything on white.
const barePaper = "* { background: none !important } html { background: white !important }";

const surfaces = {
  "paper with no backgrounds": [{ media: "print" }, barePaper],
  "paper with backgrounds": [{ media: "print" }, ""],
  "a light high-contrast theme": [forced("light"), ""],
  "a dark high-contrast theme": [forced("dark"), ""],
};

// These are WCAG's contrast ratios, and this is its strictest level for text.
const plainToSee = 7;
const blank = 1.2;

function setStyle(id, rules) {
  const style = document.getElementById(id) ?? document.createElement("style");
  document.head.append(Object.assign(style, { id, textContent: rules }));
}

// Runs in the tab. For each shape, gives the contrast with what's behind it, at its strongest and
// at its middle.
async function measure(selector, shownPng, hiddenPng) {
  async function read(png) {
    const bytes = Uint8Array.from(atob(png), (it) => it.charCodeAt(0));
    const picture = await createImageBitmap(new Blob([bytes]));
    const pen = new OffscreenCanvas(picture.width, picture.height).getContext("2d");
    pen.drawImage(picture, 0, 0);
    const { data } = pen.getImageData(0, 0, picture.width, picture.height);
    const linear = (it) => (it <= 10 ? it / 3294.6 : ((it / 255 + 0.055) / 1.055) ** 2.4);
    return (x, y) => {
      const at = 4 * (Math.floor(y) * picture.width + Math.floor(x));
      return [0.2126, 0.7152, 0.0722].reduce((sum, it, i) => sum + it * linear(data[at + i]), 0.05);
    };
  }

  const [shown, hidden] = [await read(shownPng), await read(hiddenPng)];
  const contrast = (x, y) => Math.max(shown(x, y) / hidden(x, y), hidden(x, y) / shown(x, y));
  const frame = document.querySelector(".score").getBoundingClientRect();
  return [...document.querySelectorAll(`.staff ${selector}`)].map((shape) => {
    const box = shape.getBoundingClientRect();
    const [x, y, width, height] = [box.x - frame.x, box.y - frame.y, box.width, box.height].map(
      (it) => it * devicePixelRatio,
    );
    let strongest = 1;
    for (let i = -3; i < width + 3; i++) {
      for (let j = -3; j < height + 3; j++) {
        strongest = Math.max(strongest, contrast(x + i, y + j) || 1);
      }
    }

    return { strongest, middle: contrast(x + width / 2, y + height / 2) };
  });
}

// Takes a picture of the score with only these shapes on its staff.
async function picture(tab, selector) {
  const rules = `.staff * { visibility: hidden } .staff ${selector} { visibility: visible }`;
  await tab.run(setStyle, "shapes", rules);
  const clip = await tab.run(() => {
    const { x, y, width, height } = document.querySelector(".score").getBoundingClientRect();
    return { x, y, width, height, scale: 1 };
  });
  return (await tab.send("Page.captureScreenshot", { clip, optimizeForSpeed: true })).data;
}

// Runs in the tab. Gives a selector for each kind of shape on the staff, so a new one is tried too.
function kindsOfShape() {
  const shapes = [...document.querySelectorAll(".staff :not(g)")];
  const kinds = new Set(shapes.map((it) => [it.tagName, ...it.classList].join(".")));
  return [...kinds].map((it) => (it === "text" ? "text:not(:empty)" : it));
}

async function expectReadable(open, phrase, heads, named = []) {
  const tab = await open(`/#phrase=${encodeURIComponent(phrase)}`);
  const size = { width: 600, height: 2000, deviceScaleFactor: 2, mobile: false };
  await tab.send("Emulation.setDeviceMetricsOverride", size);
  const selectors = [...named, ...(await tab.run(kindsOfShape))];
  for (const [surface, [media, rules]] of Object.entries(surfaces)) {
    await tab.send("Emulation.setEmulatedMedia", media);
    await tab.run(setStyle, "surface", rules);
    const empty = await picture(tab, ":not(*)");
    const look = async (it) => tab.run(measure, it, await picture(tab, it), empty);
    for (const selector of selectors) {
      const contrasts = (await look(selector)).map((it) => it.strongest);
      const least = Math.min(...contrasts);
      assert(contrasts.length > 0, `there's no ${selector}`);
      const report = `on ${surface}, ${selector} has a contrast of ${least.toFixed(1)}`;
      assert(least >= plainToSee, report);
    }

    const seen = (await look("ellipse")).map(({ middle }) =>
      middle >= plainToSee ? "solid" : middle <= blank ? "hollow" : "faint",
    );
    assert.deepEqual(seen, heads, `on ${surface}, the heads are ${seen}`);
  }

  await tab.close();
}

await withSite(async (open) => {
  await expectReadable(
    open,
    "Bb2 C#3 - F3~Bb3 - - . D4 - - - C3",
    ["solid", "hollow", "solid", "hollow", "hollow", "solid"],
    [".clef", ".stem", ".ledger", ".symbol circle", ".smear-line"],
  );

  // A smear on each harmonic, since each has its own color, with notes of drawn lengths.
  const low = "E1~ Bb1 A2~ Bb2 C#3~ C3 F#3~ G3 Bb3@5~ B3";
  const notes = `${low} C4@6~ F4 F#4@3~ G4 Ab4@3~ A4 Bb4@3~ B4 Db5~ D5`.split(" ");
  const beats = notes.map(() => 1 + drawBelow(5));
  const words = notes.map((it, i) => it + "-".repeat(beats[i] - 1));
  await expectReadable(open, words.join(" "), beats.map((it) => (it === 1 ? "solid" : "hollow")));
});
