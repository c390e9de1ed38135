/* What the whole page shares. sheet.css has what every card shares, and a view's own styles are in
   the .css file beside it in src. */
@import "stet/look";
@import "./sheet.css";

@palette { color: #f2ae4e }

:root {
  --eagle: #8ccdf5;
  --lion: #ffbe5c;
  --cream: #fff6e6;
  --faint: #dccbd0;
  --salmon: #ff9d8f;
  --ink: #33202b; /* For words on a light color. */
  --glass: rgb(38 22 44 / 0.84);
  --solid-glass: #38273e; /* For a part of a card that something scrolls behind. */
  --font-heading: "Iowan Old Style", "Palatino Linotype", Palatino, Georgia, serif;
  --radius: 12px;
}

@media (max-width: 600px), (max-height: 620px) { :root { font-size: 14px } }

/* Nothing may zoom, since in a flight every finger is a flap, and none could zoom out again. And once
   the browser takes a finger for a scroll, the page hears no others. A box that can scroll gets that
   back, so those that show while the canyon can be pressed have to refuse it again. */
html, main, #notices, #notices * { touch-action: none }

main {
  position: fixed;
  inset: 0;
  overflow: hidden;
  color: var(--cream);
  user-select: none;
  -webkit-user-select: none;
  -webkit-tap-highlight-color: transparent;
}

canvas {
  position: absolute;
  inset: 0;
  width: 100%;
  height: 100%;
}

h1, p, dl, dd { margin: 0 }

/* Each half has one color, wherever it's mentioned. */
.eagle { color: var(--eagle) }
.lion { color: var(--lion) }

/* A press on one of these goes through to the canvas. */
.see-through { pointer-events: none }
.see-through button:enabled { pointer-events: auto }

@keyframes appear { from { opacity: 0; transform: translateY(14px) } }

@media (prefers-reduced-motion: reduce) { * { animation: none !important } }
