#!/usr/bin/env node
// Gives the built page the longest phrase that it plans, and then longer ones.
import assert from "node:assert/strict";
import { withSite } from "./helpers/chromium.mjs";

await withSite(async (open) => {
  // The last note is C3, which is only in sixth position, and it draws all 999 Fs out there.
  const tab = await open(`/?phrase=${"F,".repeat(999)}C3`);
  await tab.until(() => document.querySelectorAll(".score li").length === 1000);
  assert.deepEqual(await tab.texts(".score .note b"), Array(1000).fill("6"));
  assert.equal((await tab.texts(".score .join")).length, 999);
  assert.deepEqual(await tab.texts(".summary dd"), ["0 cm", "49 cm", "0"]);

  const linked = await open(`/#phrase=${"F,".repeat(5000)}`);
  assert.equal((await linked.texts(".score li")).length, 1000);
  assert.deepEqual(await linked.texts(".mistakes p"), [
    "Only the first 1,000 notes are read, so the score leaves out the rest.",
  ]);
});
