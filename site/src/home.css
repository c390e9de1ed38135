.nights { display: grid; gap: 0.15rem; margin: 0; padding: 0; list-style: none }

.nights li {
  display: grid;
  grid-template-columns: 4rem 2.4rem 1fr 2.4rem;
  gap: 0.5rem;
  align-items: center;
  margin: 0;
  color: var(--faint);
  font-variant-numeric: tabular-nums;
}

.nights .eagle { text-align: right }

@media (max-height: 460px) {
  .nights { max-height: 5.5rem; overflow-y: auto }

  /* The buttons stay in sight while the rest scrolls behind them, which it couldn't in a grid. */
  section.sheet { display: flex; flex-direction: column }
  section > * { flex: none }

  .pair {
    position: sticky;
    bottom: 0;
    background: var(--solid-glass);
    box-shadow: 0 0.9rem 0 1.25rem var(--solid-glass);
  }
}
