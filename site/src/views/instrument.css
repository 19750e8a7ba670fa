figure { position: relative; margin: 0 0 0 var(--gutter); }
.instrument { display: block; width: 100%; max-height: 18dvh; overflow: visible; }

.tubing, .glint, .inner-slide, .brace, .wave, .ripple, .feature { fill: none; }
.tubing { stroke: #c9952f; stroke-width: 9; }
.glint { stroke: #ffe9a3; stroke-width: 2.5; translate: 0 -1.5px; }
.inner-slide { stroke: #b9c0d0; stroke-width: 5.5; }
.brace { stroke: #b9c0d0; stroke-width: 4; }
.mouthpiece { fill: #dde2ec; }
.rim { fill: #5c3b10; stroke: #ffe08c; stroke-width: 2; }

.skin { fill: #c98f68; }
.hair { fill: #4a3129; }
.feature { stroke: #4a3129; stroke-width: 2.5; stroke-linecap: round; }
.flush { fill: #d4483f; transition: r 0.1s; }

.tick { stroke: var(--quiet); }
.number { fill: var(--quiet); font-size: 13px; text-anchor: middle; }

/* It's contained for the same reason as the readout is. */
.caption {
  position: absolute;
  contain: strict;
  width: 22em;
  height: 1.6em;
  text-align: right;
  top: 15%;
  right: 0;
  margin: 0;
  color: var(--quiet);
  font-size: clamp(0.6rem, 2.2vw, 0.95rem);
  font-variant-numeric: tabular-nums;
}

.caption b { color: oklch(0.84 0.13 var(--hue)); }

.wave {
  stroke: oklch(0.95 0.07 var(--hue));
  stroke-width: 5;
  stroke-linecap: round;
  stroke-dasharray: 5 5;
  stroke-dashoffset: -2.5;
  filter: drop-shadow(0 0 3px oklch(0.8 0.2 var(--hue))) drop-shadow(0 0 7px oklch(0.8 0.2 var(--hue)));
}

.ripple {
  stroke: oklch(0.85 0.14 var(--hue));
  stroke-width: 2.5;
  stroke-linecap: round;
  transform-origin: 390px 42px;
  animation: spread 0.9s calc(var(--turn) * -0.3s) linear infinite;
}

@keyframes spread { to { opacity: 0; transform: translateX(64px) scale(1.6); } }

@media (prefers-reduced-motion: reduce) {
  .ripple { animation: none; }
}

@media (width < 640px) {
  .number { font-size: 20px; translate: 0 6px; }
}

@media (height < 540px) and (width >= 560px) {
  figure { display: none; }
}
