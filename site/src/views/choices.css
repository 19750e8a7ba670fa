.start { outline: none; }
p { max-width: 15rem; margin: 0 0 0.5rem; color: #ffb4a9; font-size: 0.8rem; }

.choices { display: flex; align-items: center; gap: 0.4rem; }
.choices small { color: var(--quiet); font-size: 0.8rem; }
.choices button { min-width: 2.5rem; min-height: 2.5rem; }
.choices [aria-pressed="true"] { border-color: var(--brass); color: var(--brass); font-weight: 700; }

:global(.floating-panel.offer) { --popover-width: max-content; padding: 0.5rem 0.6rem; }
