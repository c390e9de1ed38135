.readout, .effort {
  align-items: center;
  box-sizing: border-box;
  border-radius: 16px;
  background: var(--glass);
  font-variant-numeric: tabular-nums;
  white-space: nowrap;
}

.readout {
  position: absolute;
  inset: 0.6rem auto auto 0.6rem;
  display: flex;
  gap: 1rem;
  width: min(38rem, 100% - 10.75rem);
  height: 2.75rem;
  padding-inline: 1rem;
}

.readout strong { font: 700 1.1rem var(--font-heading) }
.readout progress { flex: 1; min-width: 2rem; background: rgb(255 255 255 / 0.2) }
.readout p { display: flex; gap: 0.3rem; align-items: center; font-size: 1rem }
.readout b { padding: 0 0.45em; border-radius: 8px; background: var(--lion); color: var(--ink) }
.late { color: var(--salmon); font-weight: 700 }

/* This and .foot keep their height as words come and go, so that the camera doesn't jump. */
.advice {
  position: absolute;
  inset: 4.1rem 0.6rem auto;
  display: grid;
  place-items: start center;
  min-height: 2.75rem;
}

.advice p {
  padding: 0.55rem 1.1rem;
  border-radius: 14px;
  background: var(--cream);
  box-shadow: 0 4px 18px rgb(30 10 30 / 0.25);
  color: var(--ink);
  font-size: 1.1rem;
  font-weight: 600;
  line-height: 1.5;
  text-align: center;
  animation: fade-in 0.3s ease-out;
}

@keyframes fade-in { from { opacity: 0 } }

.foot {
  position: absolute;
  inset: auto 0.6rem 0.6rem;
  display: flex;
  flex-direction: column;
  gap: 0.25rem;
  align-items: center;
  justify-content: end;
  min-height: 5.25rem;
}

.rhythm {
  padding: 0.1rem 0.9rem;
  border-radius: 999px;
  background: var(--eagle);
  color: var(--ink);
  font: italic 700 1.15rem / 1.4 var(--font-heading);
  animation: appear 0.2s ease-out;
}

.rhythm.bounding { background: var(--lion) }
.rhythm.flailing, .rhythm.puffed { background: var(--salmon) }

.effort {
  display: grid;
  grid-template-columns: 7.5rem 1fr 7.5rem;
  gap: 0.5rem;
  width: min(32rem, 100%);
  padding: 0.35rem 1rem;
  line-height: 1.25;
}

.effort p { display: grid }
.effort p.lion { text-align: right }
.effort small { color: var(--faint) }

/* A long hint takes two lines. */
@media (max-width: 42rem) { .advice { min-height: 4.4rem } }

@media (max-width: 600px) { .readout strong { display: none } }

/* A phone on its side has little height to spare, so the hint and the foot each get one thin line. */
@media (max-height: 440px) and (min-width: 560px) {
  .advice { top: 3.55rem; min-height: 1.5rem }
  .advice p { padding: 0 0.8rem; font-size: 1rem }

  .foot {
    bottom: 0.2rem;
    flex-direction: row-reverse;
    justify-content: start;
    min-height: 0;
  }

  .rhythm { padding: 0 0.6rem; font-size: 0.95rem; white-space: nowrap }

  .effort {
    grid-template-columns: auto minmax(1rem, 1fr) auto;
    width: min(32rem, 100% - 12.5rem);
    padding: 0.15rem 0.6rem;
    font-size: 0.9rem;
  }

  .effort p { display: flex; gap: 0.4rem }
  .effort small { font-size: inherit }
}

/* Beside three buttons there's no room for one row, so the bar goes under the figures. */
@media (max-width: 440px) {
  .readout {
    flex-wrap: wrap;
    gap: 0.15rem 0;
    place-content: center space-between;
    padding-inline: 0.5rem;
  }

  .readout p { gap: 0.2rem }
  .readout progress { flex-basis: 100%; order: 1 }
}
