/* It sits in the corner that the rungs curve away from. Its text changes at every frame, so it's
   contained, or the browser would lay out the whole chart again each time. */
.readout {
  position: absolute;
  top: 0.7rem;
  right: 1rem;
  contain: strict;
  width: 19rem;
  height: 3.6rem;
  display: grid;
  grid-template-columns: 1fr auto;
  column-gap: 0.6rem;
  color: var(--quiet);
  font-size: 0.85rem;
  font-variant-numeric: tabular-nums;
  text-align: right;
  pointer-events: none;
}

p { margin: 0; white-space: nowrap; }
.state { align-self: end; }
.sum { grid-row: 2; }

.name {
  grid-area: 1 / 2 / 3;
  width: 1.9em;
  font: 700 3.2rem / 1.1 var(--font-heading);
}

.blowing .name, .blowing b { color: oklch(0.86 0.14 var(--hue)); }

@media (width < 640px) or ((height < 540px) and (width >= 560px)) {
  .readout { top: 0.3rem; right: 0.5rem; width: 11rem; height: 1.9rem; column-gap: 0; }
  p { font-size: 0.65rem; line-height: 1.25; }
  .name { font-size: 1.7rem; }
}
