/* Only the table scrolls, so Back is always in sight. */
.races { grid-template-rows: auto minmax(0, 1fr); width: min(36rem, 100% - 8rem) }

header { display: flex; gap: 0.8rem; align-items: center }
header p { flex: 1; color: var(--faint) }
header .prompt { padding: 0.5rem 1.4rem }

.races :global(:is(th, td)) {
  padding: 0.3rem 0.5rem;
  background: var(--solid-glass);
  color: var(--cream);
}

.races :global(td) { height: auto }
.races :global(tr) { --row-background: transparent }

.choice {
  width: 100%;
  height: auto;
  min-height: 2.5rem;
  padding: 0.2rem 0.5rem;
  background: var(--cream);
  color: var(--ink);
  font-weight: 600;
  line-height: 1.15;
  white-space: normal;
}

.choice:disabled { background: none; box-shadow: none; color: var(--faint); opacity: 0.8 }

p { display: flex; gap: 0.3rem; align-items: center }
small { display: flex; flex-wrap: wrap; column-gap: 0.4rem; line-height: 1.2 }
.mark { display: flex; color: var(--lion) }

@media (orientation: portrait) { .races { width: min(36rem, 100% - 1rem) } }

@media (max-width: 420px) {
  .races { padding: 0.7rem }
  .races :global(:is(th, td)) { padding-inline: 0.25rem }
}
