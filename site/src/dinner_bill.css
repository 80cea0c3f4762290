.dinner-bill {
  padding: 1.1rem clamp(1rem, 3vw, 2rem) 1.6rem;
  font-size: 0.85rem;
  line-height: 1.5;
  break-inside: avoid;
  animation: slide-in 0.6s ease-out;
}

h2,
p,
li {
  margin: 0;
}

h2 {
  font-size: 1.8rem;
  font-style: italic;
  font-weight: 500;
  text-align: center;
}

.occasion {
  margin-bottom: 0.6rem;
  color: var(--faded-ink);
  text-align: center;
}

ul,
.grand-total {
  margin: 0;
  padding: 0.4rem 0;
  border-top: 1px dashed #b9a9a0;
  list-style: none;
}

li,
.grand-total {
  display: flex;
  justify-content: space-between;
  gap: 0.6rem;
}

li > :last-child,
.grand-total > :first-child {
  flex: none;
}

/* The amounts line up with their subtotal, to the left of its heart. */
li:not(.subtotal) {
  margin: 0 -0.3rem;
  padding: 0 1.25rem 0 0.3rem;
  color: var(--faded-ink);
}

.subtotal {
  font-size: 1rem;
}

.guesses span:not(:last-child) {
  flex: 1;
}

.guesses b {
  color: var(--ink);
}

.right {
  background: #fff0c2;
}

.grand-total {
  border-top: 3px double #b9a9a0;
  font-size: 1.35rem;
}

.new-best {
  margin: 0.2rem auto 0.6rem;
}

.best {
  color: var(--faded-ink);
  text-align: center;
}

@media (width < 30rem) {
  .guesses span b {
    display: block;
  }
}

/* With large text there's no room for three columns, so the answer goes under its guess. */
@media (width < 19rem) {
  .dinner-bill { padding-inline: 0.5rem }
  li:not(.subtotal) { padding-inline-end: 0.3rem }
  .grand-total { flex-wrap: wrap }
  .guesses li { display: grid; grid-template-columns: 1fr max-content; gap: 0 0.2rem }
  .guesses span:nth-child(2) { grid-row: 2 }
}
