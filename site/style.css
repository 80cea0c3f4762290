@import "stet/look";

@palette { color: #a8284b; gray: warm }

:root {
  --font-heading: "Iowan Old Style", "Palatino Linotype", Palatino, Georgia, "Liberation Serif", serif;
  --night: #22111d;
  --paper: #fbf3e4;
  --ink: #38222a;
  --faded-ink: #6f5a60;
  --wine: #a8284b;
  background: var(--night);
}

body {
  background: var(--night);
}

dialog {
  background: var(--paper);
  color: var(--ink);
}

h2,
h3 {
  font-family: var(--font-heading);
}

/* The player is always blue, and the date is always red. */
.yours {
  color: light-dark(#1f4f9e, #9cc7ff);
}

.theirs {
  color: light-dark(#b0234a, #ffa3b8);
}

/* A number of hearts. */
.hearts::after {
  margin-inline-start: 0.2em;
  color: light-dark(#c92f57, #ff7d9c);
  font-family: var(--font-sans);
  font-size: 0.85em;
  content: "♥\FE0E";
}

.framed-card {
  padding: clamp(1.1rem, 2.4vw, 1.75rem);
  border-radius: 0.5rem;
  outline: 1px solid #d8bf98;
  outline-offset: -0.5rem;
  background: var(--paper);
  box-shadow: 0 1rem 3rem rgb(0 0 0 / 0.45);
  color: var(--ink);
}

/* The mask tears the bottom edge into teeth. It also hides whatever doesn't fit on the paper. */
.torn-paper {
  background: #fffdf8;
  color: var(--ink);
  font-family: ui-monospace, Menlo, Consolas, "Liberation Mono", monospace;
  mask: conic-gradient(from -45deg at bottom, #0000, #000 1deg 89deg, #0000 90deg) 50% / 14px 100%;
  overflow-wrap: anywhere;
}

.stamp {
  width: fit-content;
  padding: 0.15rem 0.7rem;
  border: 2px solid;
  border-radius: 0.3rem;
  color: var(--wine);
  font-size: 1rem;
  font-weight: 700;
  text-transform: uppercase;
  rotate: -5deg;
}

/* A button that comes with a napkin or a bill. */
.end-button {
  max-width: 100%;
  min-height: 2.6rem;
  font-size: 1rem;
  white-space: normal;
}

.end-button:not(.primary) {
  background: rgb(255 255 255 / 0.1);
}

.end-button:not(.primary):hover {
  background: rgb(255 255 255 / 0.18);
}

.complaint {
  margin: 0;
  color: var(--wine);
  font-weight: 600;
}

@keyframes slide-in {
  from { translate: 0 2rem; opacity: 0 }
}

/* A printout mustn't catch the napkin half drawn. */
@media print, (prefers-reduced-motion: reduce) {
  * {
    animation: none !important;
    transition: none !important;
  }
}
