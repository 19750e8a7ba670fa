.score {
  display: grid;
  flex: none;
  grid-template-columns: repeat(var(--columns), minmax(0, 1fr));
  row-gap: 0.15rem;
  margin: 0;
  padding: 0 0 0 28px;
  overflow: clip;
  list-style: none;
}

li { margin: 0; }

/* What's scrolled to has to clear the bar that has Stop in it. */
li, button, .stray { scroll-margin-block: 4rem 0.5rem; }

.marks { position: relative; display: flex; align-items: start; padding-left: 4px; }
button { display: grid; justify-items: center; gap: 0; padding: 0; cursor: pointer; outline-offset: -2px; }
button:hover { filter: brightness(1.25); }

.note { position: relative; flex: none; width: 32px; }
.note small { color: var(--quiet); font-size: 0.72rem; line-height: 1.5; }

.note b {
  width: 26px;
  border-radius: 50%;
  background: oklch(0.82 0.13 var(--hue));
  color: var(--night);
  font-size: 1rem;
  line-height: 26px;
  text-align: center;
}

[aria-current="true"] b { background: white; box-shadow: 0 0 12px 3px oklch(0.82 0.16 var(--hue)); }

.join, .gap { flex: 1; display: grid; grid-template-rows: 26px 16px; place-items: center; }
.rest { color: var(--quiet); font: italic 0.85rem / 26px var(--font-heading); text-align: center; }

.smear, .elsewhere, .crack, .repeat { display: grid; place-items: center; height: 18px; }
.smear, .elsewhere { width: 26px; border-radius: 9px; }
.smear { background: oklch(0.82 0.14 var(--hue) / 0.22); color: oklch(0.88 0.14 var(--hue)); stroke-width: 3.5; }
.elsewhere { border: 1px dashed #6b7090; color: var(--quiet); stroke-width: 1.5; }
.crack { color: var(--crack); }
.repeat { color: var(--quiet); }
svg { width: 18px; fill: none; stroke: currentColor; stroke-linecap: round; }

/* Each answer to a request has its own shape, so none depends on its color. */
.request { display: grid; place-items: center; width: 15px; height: 15px; color: var(--night); }
.request :global(svg) { width: 11px; height: 11px; stroke-width: 3.5; }
.pinned, .granted { border-radius: 50%; background: var(--ink); }
.pinned :global(svg) { fill: currentColor; stroke-width: 2.5; }
.refused { border-radius: 3px; background: var(--crack); }
.note .request { position: absolute; top: -7px; right: -5px; box-shadow: 0 0 0 1.5px var(--panel); }
.opening { position: absolute; top: 5px; left: -16px; display: grid; }

.legend {
  --hue: 84;
  display: flex;
  flex-wrap: wrap;
  gap: 0.3rem 0.9rem;
  margin: 0;
  padding: 0;
  color: var(--quiet);
  font-size: 0.75rem;
}

.legend li { display: flex; align-items: center; gap: 0.35rem; }
.hint { margin: 0; color: var(--quiet); font-size: 0.75rem; }

/* There's no telling whether backgrounds will be printed, so the score is on white either way. */
@media print {
  .score { --quiet: #44475a; color-scheme: light; background: Canvas; }
  .score li { break-inside: avoid; }
  .score .smear { color: oklch(0.55 0.14 var(--hue)); }
}
