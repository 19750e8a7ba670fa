#!/usr/bin/env node
// Opens the built page with a phrase that fills the field's 2,000 characters.
import assert from "node:assert/strict";
import { withSite } from "./helpers/chromium.mjs";

await withSite(async (open) => {
  // The last note is C3, which is only in sixth position, and it draws all 999 Fs out there.
  const tab = await open(`/?phrase=${"F,".repeat(999)}C3`);
  await tab.until(() => document.querySelectorAll(".score li").length === 1000);
  assert.deepEqual(await tab.texts(".score .note b"), Array(1000).fill("6"));
  assert.equal((await tab.texts(".score .join")).length, 999);
  assert.deepEqual(await tab.texts(".summary dd"), ["0 cm", "49 cm", "0"]);
});
