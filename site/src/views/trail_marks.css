.trail { stroke: oklch(0.93 0.09 var(--hue)); stroke-linecap: round; }
.trail.crack { stroke: var(--crack); stroke-dasharray: 0 10; }

.crack-label {
  fill: var(--crack);
  stroke: var(--night);
  stroke-width: 5;
  paint-order: stroke;
  font: italic 700 21px var(--font-heading);
}
