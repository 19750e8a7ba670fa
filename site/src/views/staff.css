.staff { display: block; width: 100%; overflow: visible; fill: var(--ink); }
.rule { stroke: #4a4f6b; shape-rendering: crispEdges; }
.ledger { stroke: var(--quiet); shape-rendering: crispEdges; }
.clef { fill: none; stroke: var(--ink); stroke-width: 2; stroke-linecap: round; }
.smear-line { stroke: oklch(0.82 0.14 var(--hue)); stroke-width: 2.5; stroke-linecap: round; }
.stem, ellipse { stroke: var(--ink); stroke-width: 1.3; }
.hollow { fill: var(--panel); }
text { font-size: 15px; text-anchor: middle; }

/* Paper and a high-contrast theme take away the dark panel, but leave an SVG's colors alone. */
@media print, (forced-colors: active) {
  .staff { --ink: CanvasText; --quiet: CanvasText; --panel: Canvas; }
  .rule, .smear-line { stroke: CanvasText; }
}
