main { display: grid; grid-template-columns: minmax(0, 1fr) clamp(26rem, 30vw, 34rem); }

.stage {
  position: sticky;
  top: 0;
  display: flex;
  flex-direction: column;
  gap: 0.4rem;
  height: 100dvh;
  min-height: 38rem;
  padding: 0.9rem 1.25rem 0.9rem 0.5rem;
}

header {
  display: flex;
  flex-wrap: wrap;
  align-items: baseline;
  justify-content: space-between;
  gap: 0 1.5rem;
  margin-left: var(--gutter);
}

h1 { margin: 0; color: var(--brass); font-size: 1.9rem; line-height: 1.2; }
h1 i { color: var(--quiet); font-weight: 400; }
header p { margin: 0; }
header small { display: block; color: var(--quiet); font-size: 0.75rem; }
.with-keys { display: grid; }
.with-keys span { grid-area: 1 / 1; }
.unsaid { visibility: hidden; }
.with-touch { display: none; }
kbd { border-color: var(--brass); color: var(--brass); font-size: 0.9em; }

.board {
  flex: 1;
  display: grid;
  grid-template: "lips surface" 1fr ". slide" auto / var(--gutter) 1fr;
}

.surface {
  grid-area: surface;
  position: relative;
  border: 1px solid var(--line);
  border-radius: 14px;
  background: radial-gradient(120% 100% at 20% 100%, #1a1d2e, #0f111b);
}

.axis {
  display: flex;
  align-items: center;
  justify-content: center;
  gap: 1em;
  margin: 0;
  color: var(--quiet);
  font-size: 0.75rem;
}

.axis b { color: var(--ink); letter-spacing: 0.1em; text-transform: uppercase; }
.lips { grid-area: lips; writing-mode: vertical-rl; rotate: 180deg; }
.slide { grid-area: slide; padding-top: 0.25rem; }

.force { display: flex; align-items: center; gap: 0.6rem; color: var(--quiet); font-size: 0.8rem; }
.force input { width: 5.5rem; }

@media (pointer: coarse) {
  .with-keys { display: none; }
  .with-touch { display: block; }
}

/* On a narrow screen the phrase goes below the stage, and its heading shows that it's there. */
@media (width < 1060px) {
  main { display: block; }
  .stage { position: static; height: calc(100svh - 3.5rem); max-height: 60rem; }
}

@media (width < 640px) {
  .stage { --gutter: 1.1rem; padding: 0.6rem 0.5rem 0.6rem 0.1rem; }
  h1 { font-size: 1.55rem; }
  header { column-gap: 0.5rem; }
  header p { order: 1; width: 100%; font-size: 0.82rem; }
}

/* On a phone that's on its side the chart needs the whole height, so the words go beside it. */
@media (height < 540px) and (width >= 560px) {
  .stage {
    --gutter: 1.1rem;
    display: grid;
    grid-template: "board header" auto "board coach" minmax(0, 1fr) / minmax(0, 1fr) 12.5rem;
    gap: 0.4rem 0.6rem;
    height: 100svh;
    min-height: 0;
    padding: 0.3rem 0.5rem 0.2rem 0.1rem;
  }

  .board { grid-area: board; }
  header { gap: 0.2rem; margin: 0; }
  h1 { font-size: 1.3rem; }
  header p { font-size: 0.75rem; line-height: 1.4; }
  header small { font-size: 0.68rem; }
  .axis { font-size: 0.65rem; }
  .slide { padding-top: 0; }
}
