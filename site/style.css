@import "stet/look";

@palette { color: #f2ae4e }

:root {
  --eagle: #8ccdf5;
  --lion: #ffbe5c;
  --cream: #fff6e6;
  --faint: #dccbd0;
  --salmon: #ff9d8f;
  --ink: #33202b; /* For words on a light color. */
  --glass: rgb(38 22 44 / 0.84);
  --solid-glass: #38273e; /* For a part of a card that something scrolls behind. */
  --font-heading: "Iowan Old Style", "Palatino Linotype", Palatino, Georgia, serif;
  --radius: 12px;
}

/* Nothing may zoom, since in a flight every finger is a flap, and none could zoom out again. And once
   the browser takes a finger for a scroll, the page hears no others. A box that can scroll gets that
   back, so those that show while the canyon can be pressed have to refuse it again. */
html, main, .waiting, #notices, #notices * { touch-action: none }

main {
  position: fixed;
  inset: 0;
  overflow: hidden;
  color: var(--cream);
  user-select: none;
  -webkit-user-select: none;
  -webkit-tap-highlight-color: transparent;
}

canvas {
  position: absolute;
  inset: 0;
  width: 100%;
  height: 100%;
}

h1, p, dl, dd { margin: 0 }

/* Each half has one color, wherever it's mentioned. */
.eagle { color: var(--eagle) }
.lion { color: var(--lion) }

/* A press on one of these goes through to the canvas. */
.see-through { pointer-events: none }
.see-through button:enabled { pointer-events: auto }

.split-bar {
  display: flex;
  height: 12px;
  overflow: hidden;
  border-radius: 6px;
  background: rgb(255 255 255 / 0.16);
}

.split-bar i { background: currentColor; transition: flex-grow 0.25s }

/* The camera leaves room for a card on the right of a wide screen, and at the foot of a tall one. */
.sheet {
  position: absolute;
  top: 50%;
  right: 5vw;
  translate: 0 -50%;
  display: grid;
  gap: 1.1rem;
  box-sizing: border-box;
  width: min(30rem, 46vw);
  max-height: calc(100% - 1rem);
  overflow-y: auto;
  padding: 2rem;
  border-radius: 22px;
  background: var(--glass);
  box-shadow: 0 18px 50px rgb(30 10 30 / 0.35);
  animation: appear 0.5s ease-out;
}

.sheet h1 { font: 700 2.4rem / 1.05 var(--font-heading); letter-spacing: -0.01em }
.sheet h1 span { display: block; font-size: 1.5em }
.blurb { font: italic 1.2rem / 1.4 var(--font-heading) }

.sheet .eyebrow {
  margin-bottom: 0.3rem;
  color: var(--faint);
  font-size: 0.85rem;
  font-weight: 600;
  letter-spacing: 0.04em;
}

.facts { display: flex; flex-wrap: wrap; gap: 0.5rem; margin: 0; padding: 0; list-style: none }

.facts li {
  margin: 0;
  padding: 0.25rem 0.8rem;
  border-radius: 999px;
  background: rgb(255 255 255 / 0.12);
  font-weight: 600;
}

.facts .triumph { background: var(--lion); color: var(--ink) }

.controls { display: grid; gap: 0.7rem }
.controls div { display: grid; grid-template-columns: 5rem 1fr; align-items: baseline }
.controls dt { color: inherit; font-size: 1.05rem; font-weight: 700 }
.controls dd { color: var(--cream); font-size: 1rem }

.prompt {
  height: auto;
  padding: 0.8rem;
  border-radius: 999px;
  background: var(--cream);
  color: var(--ink);
  font-size: 1.05rem;
  font-weight: 600;
  text-align: center;
}

.prompt kbd { border: 0; background: var(--ink); color: var(--cream); font: inherit; padding: 0.1em 0.5em }

.pair { display: grid; grid-template-columns: 2fr 3fr; gap: 0.5rem }
.pair .prompt { padding-inline: 0.4rem; white-space: normal }

.sheet footer { display: flex; flex-wrap: wrap; gap: 0.5rem; justify-content: center }
.sheet footer button { color: var(--faint); text-decoration: underline }

@keyframes appear { from { opacity: 0; transform: translateY(14px) } }

@media (orientation: portrait) {
  .sheet {
    inset: auto 0 0.75rem;
    translate: none;
    width: min(30rem, 100% - 1.5rem);
    max-height: 66%;
    margin-inline: auto;
  }
}

@media (max-width: 600px), (max-height: 620px) {
  :root { font-size: 14px }
  .sheet { gap: 0.75rem; padding: 1.25rem }
  .sheet h1 { font-size: 1.8rem }
  .sheet footer { row-gap: 0 }
  .sheet footer button { padding-inline: 0.3rem }

  /* Someone who has a best time has read the title's blurb, so it makes room for that. */
  .familiar { display: none }
}

@media (max-height: 460px) and (orientation: landscape) {
  .sheet { right: 3.8rem; gap: 0.5rem; padding: 1rem }
  .sheet h1 span { font-size: 1.1em }
  .blurb { font-size: 1rem }
  .controls dd { font-size: 0.9rem }
  .prompt { padding: 0.5rem }
}

/* On the smallest screens a card takes more of the picture, so that it needn't be scrolled. */
@media (max-height: 350px) and (orientation: landscape) {
  .sheet { width: min(30rem, 56vw); gap: 0.4rem; padding-block: 0.6rem }
  .sheet h1 span { display: inline; font-size: 1em }
  .controls { gap: 0.3rem }
  .waiting { gap: 0.3rem; padding-block: 0.5rem }
  .waiting .blurb { line-height: 1.2 }
  .waiting .facts { gap: 0.3rem; font-size: 0.9rem }
  .waiting .facts li { padding: 0.1rem 0.55rem }
}

/* The pause card has the most to say, and would be too tall if it were any narrower. */
@media (orientation: landscape) { .paused { min-width: min(22.7rem, 100% - 4.4rem) } }

@media (max-height: 600px) and (orientation: portrait) {
  .sheet { max-height: calc(100% - 4.5rem) }
  .waiting { gap: 0.5rem; padding-block: 1rem }
}

@media (prefers-reduced-motion: reduce) { * { animation: none !important } }
