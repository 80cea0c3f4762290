section {
  margin-top: 2.5rem;
  padding-top: 2rem;
  border-top: 1px solid rgb(255 255 255 / 0.12);
}

h2,
.confession,
.method {
  margin: 0 0 0.6rem;
  text-align: center;
}

h2 {
  font-size: 2rem;
  font-style: italic;
  font-weight: 500;
}

.confession {
  font-size: 1.1rem;
  line-height: 2.1;
}

.confession b {
  padding: 0.2rem 0.7rem;
  border-radius: 1rem;
  background: #ffe08a;
  color: var(--ink);
}

.method {
  color: #d3b9b6;
}

.receipts {
  display: grid;
  grid-template-columns: repeat(auto-fit, min(100%, 21.5rem));
  justify-content: center;
  align-items: start;
  gap: 1.5rem;
  margin: 1.75rem 0 0;
  padding: 0;
  list-style: none;
}

.receipt {
  margin: 0;
  padding: 1.1rem 1.1rem 1.6rem;
  font-size: 0.8rem;
  line-height: 1.55;
}

/* A narrow receipt is so long that a tilt could take its ends off the page. */
@media screen and (width >= 19rem) {
  .receipt:nth-child(odd) { rotate: -0.6deg }
  .receipt:nth-child(even) { rotate: 0.6deg }
}

.occasion {
  margin: 0;
  color: var(--faded-ink);
  text-align: center;
}

h3 {
  margin: 0.2rem 0 0.7rem;
  font-size: 1.5rem;
  text-align: center;
}

.items {
  display: grid;
  grid-template-columns: auto 1fr max-content;
  gap: 0 0.6rem;
  margin: 0 0 0.6rem;
  padding: 0.5rem 0 0;
  border-top: 1px dashed #b9a9a0;
  list-style: none;
}

.items li {
  display: grid;
  grid-column: 1 / -1;
  grid-template-columns: subgrid;
  margin: 0 -0.3rem;
  padding: 0 0.3rem;
}

.items b:last-child { grid-column: 3; text-align: end }
.secret { background: #fff0c2 }

.items .total {
  margin: 0.5rem 0 0;
  padding: 0.4rem 0 0;
  border-top: 1px dashed #b9a9a0;
  font-size: 1rem;
}

.footnote {
  margin: 0 0 0.3rem;
  color: var(--faded-ink);
}

details,
summary {
  margin: 0;
  padding: 0.15rem 0;
  border: 0;
}

.stamp {
  margin: 0.8rem auto 0;
}

.course-title {
  display: flex;
  align-items: center;
  gap: 1rem;
  margin: 2.5rem 0 1.25rem;
  font-style: italic;
  font-weight: 500;
}

.course-title::before,
.course-title::after {
  flex: 1;
  border-top: 1px solid rgb(255 255 255 / 0.12);
  content: "";
}

/* A course's napkin is beside its receipts, or above them if there's no room. */
.course {
  display: grid;
  grid-template-columns: 21.5rem minmax(0, 1fr);
  align-items: start;
  gap: 1.5rem;
}

.course .receipts {
  grid-template-columns: repeat(auto-fill, minmax(min(100%, 19rem), 1fr));
  margin: 0;
}

.keepsake {
  display: grid;
  justify-items: center;
  gap: 0.9rem;
}

@media (width < 54rem) {
  .course {
    grid-template-columns: minmax(0, 24rem);
    justify-content: center;
  }
}

/* With large text there's no room for three columns, so a line's reason goes under its tag. */
@media (width < 19rem) {
  .receipt { padding-inline: 0.5rem }
  .receipt h3 { font-size: min(1.5rem, 9vw) }
  .items { column-gap: 0.2rem }
  .items span { grid-area: 2 / 1 / auto / -1; padding-inline-start: 1ch }
}

/* See the note on printing in app.css. */
@media print {
  .course,
  .keepsake,
  .receipts {
    display: block;
  }

  h2,
  .course-title {
    break-after: avoid;
  }

  .keepsake :global(button) { display: flex; margin: 0.9rem auto }

  .receipt {
    max-width: 21.5rem;
    margin: 0 auto 1.5rem;
    break-inside: avoid;
  }
}
