/* What every card gets. Nothing here is for one card alone. A card's own styles come after these,
   and are in the .css file beside its view. The cards that wait for a flight get
   src/waiting_card.css as well. */

/* The camera leaves room for a card on the right of a wide screen, and at the foot of a tall one. */
.sheet {
  position: absolute;
  top: 50%;
  right: 5vw;
  translate: 0 -50%;
  display: grid;
  gap: 1.1rem;
  box-sizing: border-box;
  width: min(30rem, 46vw);
  max-height: calc(100% - 1rem);
  overflow-y: auto;
  padding: 2rem;
  border-radius: 22px;
  background: var(--glass);
  box-shadow: 0 18px 50px rgb(30 10 30 / 0.35);
  animation: appear 0.5s ease-out;
}

.sheet h1 { font: 700 2.4rem / 1.05 var(--font-heading); letter-spacing: -0.01em }
.blurb { font: italic 1.2rem / 1.4 var(--font-heading) }

.sheet .eyebrow {
  margin-bottom: 0.3rem;
  color: var(--faint);
  font-size: 0.85rem;
  font-weight: 600;
  letter-spacing: 0.04em;
}

.facts { display: flex; flex-wrap: wrap; gap: 0.5rem; margin: 0; padding: 0; list-style: none }

.facts li {
  margin: 0;
  padding: 0.25rem 0.8rem;
  border-radius: 999px;
  background: rgb(255 255 255 / 0.12);
  font-weight: 600;
}

.prompt {
  height: auto;
  padding: 0.8rem;
  border-radius: 999px;
  background: var(--cream);
  color: var(--ink);
  font-size: 1.05rem;
  font-weight: 600;
  text-align: center;
}

.pair { display: grid; grid-template-columns: 2fr 3fr; gap: 0.5rem }
.pair .prompt { padding-inline: 0.4rem; white-space: normal }

/* A small screen, either way up. */
@media (max-width: 600px), (max-height: 620px) {
  .sheet { gap: 0.75rem; padding: 1.25rem }
  .sheet h1 { font-size: 1.8rem }
}

/* An upright screen. */
@media (orientation: portrait) {
  .sheet {
    inset: auto 0 0.75rem;
    translate: none;
    width: min(30rem, 100% - 1.5rem);
    max-height: 66%;
    margin-inline: auto;
  }

  /* On a short one, a card can reach up to the buttons in the corner. */
  @media (max-height: 600px) { .sheet { max-height: calc(100% - 4.5rem) } }
}

/* A phone on its side. */
@media (orientation: landscape) and (max-height: 460px) {
  .sheet { right: 3.8rem; gap: 0.5rem; padding: 1rem }
  .blurb { font-size: 1rem }
  .prompt { padding: 0.5rem }

  /* On the smallest, a card takes more of the picture, so that it needn't be scrolled. */
  @media (max-height: 350px) {
    .sheet { width: min(30rem, 56vw); gap: 0.4rem; padding: 0.6rem 1rem }
  }
}
