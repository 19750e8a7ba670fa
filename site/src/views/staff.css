.staff { display: block; width: 100%; overflow: visible; fill: var(--ink); }
.rule { stroke: #4a4f6b; shape-rendering: crispEdges; }
.ledger { stroke: var(--quiet); shape-rendering: crispEdges; }
.clef { fill: none; stroke: var(--ink); stroke-width: 2; stroke-linecap: round; }
.smear-line { stroke: oklch(0.82 0.14 var(--hue)); stroke-width: 2.5; stroke-linecap: round; }
.stem, ellipse { stroke: var(--ink); stroke-width: 1.3; }
.hollow { fill: var(--panel); }
text { font-size: 15px; text-anchor: middle; }
