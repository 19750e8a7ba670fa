#chart {
  position: absolute;
  inset: 0;
  contain: strict;
  border-radius: inherit;
  cursor: crosshair;
  touch-action: none;
  user-select: none;
  -webkit-user-select: none;
}

#chart:focus-visible { outline: 1px solid var(--brass-dim); outline-offset: 0; }
#chart > svg { display: block; width: 100%; height: 100%; }

text { text-anchor: middle; dominant-baseline: central; }
polyline, polygon { vector-effect: non-scaling-stroke; }

.position line { stroke: var(--line); stroke-dasharray: 2 5; }
.position text { fill: var(--quiet); font-size: 14px; font-weight: 700; }

.grip { fill: oklch(0.8 0.13 var(--hue) / 0.07); }
.blowing .grip { fill: oklch(0.8 0.13 var(--hue) / 0.16); }

.rung { fill: none; stroke: oklch(0.72 0.11 var(--hue) / 0.65); stroke-width: 1.5; }
.rung.current { stroke: oklch(0.84 0.14 var(--hue)); stroke-width: 2.5; }

.harmonic { fill: oklch(0.8 0.12 var(--hue)); font-size: 13px; font-weight: 700; }
.spot circle { fill: oklch(0.25 0.04 var(--hue)); stroke: oklch(0.68 0.11 var(--hue)); }
.spot text { fill: oklch(0.94 0.04 var(--hue)); font-size: 11px; letter-spacing: -0.03em; }

.planned circle { fill: oklch(0.82 0.13 var(--hue)); stroke: none; }
.planned text { fill: var(--night); font-weight: 700; }
.route-smear { fill: none; stroke: oklch(0.72 0.13 var(--hue)); stroke-width: 5; }
.route-hop { fill: none; stroke: var(--quiet); stroke-width: 1.2; stroke-opacity: 0.55; }

.ladder { overflow: visible; }
.ladder line { stroke: var(--brass-dim); stroke-width: 2; stroke-linecap: round; }
.ladder .step { stroke: oklch(0.8 0.13 var(--hue)); stroke-width: 4; }

.tether { stroke: white; stroke-width: 1.5; }
.lips { fill: white; }
.ring { fill: none; stroke: oklch(0.9 0.1 var(--hue)); stroke-width: 2; }

.blowing .ring {
  fill: oklch(0.85 0.16 var(--hue) / 0.3);
  stroke-width: 5;
  filter: drop-shadow(0 0 9px oklch(0.85 0.18 var(--hue)));
}

/* A container query would restyle the whole chart at every frame. */
@media (height < 740px) or (width < 480px) {
  .spot circle { r: 10.5px; }
  .spot text { font-size: 9px; }
  .harmonic { font-size: 10px; }
  .ring { r: 14px; }
}

/* In seventh position the rungs are only a sixteenth of the chart's height apart. */
@media (height < 540px) and (width >= 560px) {
  .spot circle { r: min(10.5px, 2.6svh); }
  .spot text { font-size: min(9px, 2.4svh); }
  .position text { font-size: 12px; }
}

@media (width < 640px) {
  .ladder line { scale: 0.65 1; }
}

@media (height > 940px) and (width > 1400px) {
  .spot circle { r: 16px; }
  .spot text { font-size: 13px; }
  .ring { r: 20px; }
  .ladder line { scale: 1.3 1; }
}
