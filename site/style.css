@import "stet/look";

@palette { color: #e9b949; gray: cool }

/* The page is a lit stage, so it's dark whatever the device prefers. */
:root {
  color-scheme: dark;
  --night: #0b0c14;
  --panel: #141623;
  --line: #2e3248;
  --ink: #f1ede4;
  --quiet: #a3a7bd;
  --brass: #f0c55f;
  --brass-dim: #8a7240;
  --crack: #ff7b6b;
  --gutter: 1.6rem;
  --font-heading: "Iowan Old Style", Palatino, "Palatino Linotype", "Liberation Serif", serif;
}

body { background: var(--night); color: var(--ink); }
