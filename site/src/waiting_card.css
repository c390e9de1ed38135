/* What the title, the morning, a pause and a race's start add to sheet.css. */

/* The card scrolls itself, so the browser mustn't take a finger for that. style.css says why. */
.waiting { touch-action: none }

kbd { border: 0; background: var(--ink); color: var(--cream); font: inherit; padding: 0.1em 0.5em }

footer { display: flex; flex-wrap: wrap; gap: 0.5rem; justify-content: center }
footer :global(button) { color: var(--faint); text-decoration: underline }

/* A small screen, either way up. */
@media (max-width: 600px), (max-height: 620px) {
  footer { row-gap: 0 }
  footer :global(button) { padding-inline: 0.3rem }
}

/* A short upright screen. Presses only go through a card that fits, so these are tighter than most. */
@media (orientation: portrait) and (max-height: 600px) {
  .waiting { gap: 0.5rem; padding-block: 1rem }
}

/* The smallest phones on their sides. */
@media (orientation: landscape) and (max-height: 350px) {
  .waiting { gap: 0.3rem; padding-block: 0.5rem }
  .waiting :global(.blurb) { line-height: 1.2 }
  .waiting :global(.facts) { gap: 0.3rem; font-size: 0.9rem }
  .waiting :global(.facts li) { padding: 0.1rem 0.55rem }
}
