/* Its height is fixed, so that a longer sentence can't move the chart under a playing hand. */
.coach {
  display: flex;
  flex: none;
  align-items: center;
  justify-content: space-between;
  gap: 1rem;
  height: 3.7rem;
  margin-left: var(--gutter);
  padding: 0 1rem;
  border-radius: 14px;
  background: var(--panel);
  font-size: 0.9rem;
  line-height: 1.4;
}

p { margin: 0; }
.lesson { color: var(--quiet); }
.lesson b { color: #8fe0a8; }
.task b { color: var(--brass); }

.tally { flex: none; color: var(--quiet); font-size: 0.72rem; text-align: center; }
.tally div { display: flex; gap: 4px; margin-bottom: 3px; }
i { width: 12px; height: 12px; border: 1px solid var(--brass-dim); border-radius: 50%; }
.found { background: var(--brass); box-shadow: 0 0 8px var(--brass); transition: 0.5s; }

@media (width < 640px) {
  .coach { height: 5.6rem; padding: 0 0.75rem; font-size: 0.82rem; }
  .tally { width: 3.7rem; }
  .tally div { flex-wrap: wrap; justify-content: center; gap: 3px; }
}

@media (height < 540px) and (width >= 560px) {
  .coach {
    flex-direction: column;
    align-items: stretch;
    gap: 0.3rem;
    height: auto;
    margin: 0;
    padding: 0.5rem 0.6rem;
    font-size: 0.75rem;
  }

  .tally { width: auto; }
  .tally div { justify-content: center; }
}
