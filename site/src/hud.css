.readout, .effort {
  position: absolute;
  align-items: center;
  box-sizing: border-box;
  border-radius: 16px;
  background: var(--glass);
  font-variant-numeric: tabular-nums;
  white-space: nowrap;
}

.readout {
  inset: 0.6rem auto auto 0.6rem;
  display: flex;
  gap: 1rem;
  width: min(38rem, 100% - 10.75rem);
  height: 2.75rem;
  padding-inline: 1rem;
}

.readout strong { font: 700 1.1rem var(--font-heading) }
.readout progress { flex: 1; min-width: 2rem; background: rgb(255 255 255 / 0.2) }
.readout p { display: flex; gap: 0.3rem; align-items: center; font-size: 1rem }
.readout b { padding: 0 0.45em; border-radius: 8px; background: var(--lion); color: #33202b }
.late { color: #ff9d8f; font-weight: 700 }

.advice { position: absolute; inset: 4.1rem 0.6rem auto; display: grid; justify-items: center }

.advice p {
  padding: 0.55rem 1.1rem;
  border-radius: 14px;
  background: var(--cream);
  box-shadow: 0 4px 18px rgb(30 10 30 / 0.25);
  color: #33202b;
  font-size: 1.1rem;
  font-weight: 600;
  text-align: center;
  animation: appear 0.3s ease-out;
}

.rhythm {
  position: absolute;
  inset: auto 0 3.9rem;
  width: fit-content;
  margin-inline: auto;
  padding: 0.1rem 0.9rem;
  border-radius: 999px;
  background: var(--eagle);
  color: #33202b;
  font: italic 700 1.15rem / 1.4 var(--font-heading);
  animation: appear 0.2s ease-out;
}

.rhythm.bounding { background: var(--lion) }
.rhythm.flailing, .rhythm.puffed { background: #ff9d8f }

.effort {
  inset: auto 0 0.6rem;
  display: grid;
  grid-template-columns: 7.5rem 1fr 7.5rem;
  gap: 0.5rem;
  width: min(32rem, 100% - 1.2rem);
  margin-inline: auto;
  padding: 0.35rem 1rem;
  line-height: 1.25;
}

.effort p { display: grid }
.effort p.lion { text-align: right }
.effort small { color: var(--faint) }

@media (max-width: 600px) { .readout strong { display: none } }

/* Beside three buttons there's no room for one row, so the bar goes under the figures. */
@media (max-width: 440px) {
  .readout {
    flex-wrap: wrap;
    gap: 0.15rem 0;
    place-content: center space-between;
    padding-inline: 0.5rem;
  }

  .readout p { gap: 0.2rem }
  .readout progress { flex-basis: 100%; order: 1 }
}
