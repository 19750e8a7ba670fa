p { margin: 0; border-radius: 8px; background: var(--brass); color: var(--night); }

@keyframes appear { from { opacity: 0; } }

.notice {
  position: absolute;
  inset: auto 0 2rem;
  width: fit-content;
  margin-inline: auto;
  padding: 0.4rem 0.9rem;
  pointer-events: none;
}

/* Sound usually starts by itself within a moment, and then this is never seen. */
.late { animation: appear 0.2s 0.7s backwards; }

/* It hangs below the bar, or rides up beside Stop if the window ends there. It fades in, so that a
   short wait doesn't flash. */
.waiting { position: absolute; inset: 0 0 -2.2rem 7rem; display: flex; pointer-events: none; }

.waiting p {
  position: sticky;
  bottom: 0;
  align-self: end;
  padding: 0.4rem 0.6rem;
  animation: appear 0.3s ease-in;
}
