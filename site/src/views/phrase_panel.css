.panel {
  display: flex;
  flex-direction: column;
  gap: 0.7rem;
  padding: 1.1rem 1.25rem;
  border-left: 1px solid var(--line);
  background: var(--panel);
}

h2 { margin: 0; font: 700 1.5rem var(--font-heading); }
p { margin: 0; }
small { color: var(--quiet); font-size: 0.75rem; }

.examples { display: flex; flex-wrap: wrap; gap: 0.3rem; }
.examples button { padding-inline: 0.5rem; border-radius: 1rem; font-size: 0.75rem; }
.examples [aria-pressed="true"] { border-color: var(--brass); color: var(--brass); }

textarea {
  display: block;
  width: 100%;
  min-height: 4rem;
  max-height: 10rem;
  background: var(--night);
  font: 1rem / 1.4 ui-monospace, "Liberation Mono", monospace;
}

/* It stays at the top of the window as the score goes by, so that Stop is always at hand. */
.transport {
  position: sticky;
  top: 0;
  z-index: 1;
  margin-block: -0.4rem;
  padding-block: 0.4rem;
  background: var(--panel);
}

.transport, .transport label { display: flex; align-items: center; gap: 0.6rem; }
.transport .primary { width: 6.5rem; margin-right: 0.6rem; }
.transport label { align-self: stretch; color: var(--quiet); font-size: 0.8rem; }
.speed { flex: 1; margin-left: 0.6rem; }
.speed input { flex: 1; width: 0; }

.mistakes, .refusals { color: #ffb4a9; font-size: 0.85rem; overflow-wrap: anywhere; }
:is(.mistakes, .refusals):not(:has(p)) { position: absolute; }
.refusals p + p { margin-top: 0.3rem; }
.invitation { padding: 2.5rem 0; color: var(--quiet); text-align: center; }

.summary { display: flex; flex-wrap: wrap; justify-content: space-between; gap: 0.4rem 1rem; margin: 0; }
.summary div { display: flex; flex-direction: column-reverse; justify-content: flex-end; scroll-margin-top: 4rem; }
dt { color: var(--quiet); font-size: 0.75rem; font-weight: 400; }
dd { margin: 0; font: 700 1.5rem / 1.1 var(--font-heading); }
.per-lap { display: block; }
.best { color: var(--brass); }

@media (width < 640px) {
  .panel { padding-inline: 0.75rem; border-left: 0; }
}

@media (width < 380px) {
  .transport .primary { width: 5.5rem; margin-right: 0; }
  .speed { margin-left: 0; }
}
