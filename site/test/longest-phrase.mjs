#!/usr/bin/env node
// Gives the built page the longest phrase that it plans, and then longer ones.
import assert from "node:assert/strict";
import { withSite } from "./helpers/chromium.mjs";

await withSite(async (open) => {
  // The last note is C3, which is only in sixth position, and it draws all 999 Fs out there.
  const tab = await open(`/?phrase=${"F,".repeat(999)}C3`);
  await tab.until(() => document.querySelectorAll(".score li").length === 1000);
  assert.deepEqual(await tab.texts(".score .note b"), Array(1000).fill("6"));
  assert.equal((await tab.texts(".score .join")).length, 999);
  assert.deepEqual(await tab.texts(".summary dd"), ["0 cm", "49 cm", "0"]);

  // A thousand words with a mistake in the middle, and a natural that's 998 notes from its sharp.
  const half = "G3,".repeat(498);
  const marked = await open(`/#phrase=F%233,${half}C2,-,${half}G3,F3`);
  const signs = await marked.texts(".symbol text");
  assert.deepEqual(signs, ["♯", ...Array(997).fill(""), "♮"]);
  assert.deepEqual(await marked.texts(".score li:nth-child(499) .rest"), ["rest"]);

  // Play goes back to the first note from the very end, and the page then follows by the real clock.
  await marked.run(() => scrollTo(0, document.body.scrollHeight));
  const play = await marked.middleOf(".transport button");
  for (const type of ["mousePressed", "mouseReleased"]) await marked.mouse(type, play);
  await marked.until(() => document.querySelector("#entry-40 ~ [aria-current=true]") !== null);
  const areInView = (...selectors) =>
    selectors.map((selector) => {
      const box = document.querySelector(selector).getBoundingClientRect();
      return box.top >= 0 && box.bottom <= innerHeight;
    });
  const parts = [".score [aria-current=true]", ".transport button", "#entry-0"];
  assert.deepEqual(await marked.run(areInView, ...parts), [true, true, false]);
  await marked.close();

  const linked = await open(`/#phrase=${"F,".repeat(5000)}`);
  assert.equal((await linked.texts(".score li")).length, 1000);
  assert.deepEqual(await linked.texts(".mistakes p"), [
    "Only the first 1,000 notes are read, so the score leaves out the rest.",
  ]);
});
