@import "stet/look";

@palette { color: #a8284b; gray: warm }

:root {
  --font-heading: "Iowan Old Style", "Palatino Linotype", Palatino, Georgia, "Liberation Serif", serif;
  --night: #22111d;
  --paper: #fbf3e4;
  --ink: #38222a;
  --wine: #a8284b;
  background: var(--night);
}

body {
  background: var(--night);
}

dialog {
  background: var(--paper);
  color: var(--ink);
}

h2,
h3 {
  font-family: var(--font-heading);
}

/* The player is always blue, and the date is always red. */
.yours {
  color: light-dark(#1f4f9e, #9cc7ff);
}

.theirs {
  color: light-dark(#b0234a, #ffa3b8);
}

/* A number of hearts. */
.hearts::after {
  margin-inline-start: 0.2em;
  color: light-dark(#c92f57, #ff7d9c);
  font-family: var(--font-sans);
  font-size: 0.85em;
  content: "♥\FE0E";
}

/* A printout mustn't catch the napkin half drawn. */
@media print, (prefers-reduced-motion: reduce) {
  * {
    animation: none !important;
    transition: none !important;
  }
}
