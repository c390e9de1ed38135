/* The title. Its two halves have a line each, until there's no height for that. */
h1 span { display: block; font-size: 1.5em }

@media (orientation: landscape) and (max-height: 460px) { h1 span { font-size: 1.1em } }
@media (orientation: landscape) and (max-height: 350px) { h1 span { display: inline; font-size: 1em } }

/* Someone who has a best time has read the title's blurb, so a small screen makes room for that. */
@media (max-width: 600px), (max-height: 620px) { .familiar { display: none } }

/* The list of controls, on the title and in a pause. */
.controls { display: grid; gap: 0.7rem }
.controls div { display: grid; grid-template-columns: 5rem 1fr; align-items: baseline }
.controls dt { color: inherit; font-size: 1.05rem; font-weight: 700 }
.controls dd { color: var(--cream); font-size: 1rem }

@media (orientation: landscape) and (max-height: 460px) { .controls dd { font-size: 0.9rem } }
@media (orientation: landscape) and (max-height: 350px) { .controls { gap: 0.3rem } }

/* The pause card has the most to say, and would be too tall if it were any narrower. */
@media (orientation: landscape) { .paused { min-width: min(22.7rem, 100% - 4.4rem) } }
