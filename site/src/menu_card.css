.menu-card {
  display: grid;
  gap: 0.75rem;
}

p,
h2,
h3 {
  margin: 0;
}

h2 {
  font-size: clamp(1.25rem, 2.2vw, 1.6rem);
  font-weight: 500;
  text-align: center;
}

h2 span {
  font-weight: 700;
  white-space: nowrap;
}

h3 {
  margin-inline-end: auto;
  font-size: 1.1rem;
  font-style: italic;
  font-weight: 500;
}

.eyebrow {
  margin-bottom: -0.5rem;
  color: #7d5a3c;
  font-size: 0.75rem;
  letter-spacing: 0.25em;
  text-align: center;
  text-transform: uppercase;
}

.intro {
  margin-bottom: 0.5rem;
  font-size: 1rem;
  text-align: center;
}

.last-words {
  display: grid;
  grid-template-columns: 1fr 1fr;
  gap: 1rem;
  margin-bottom: 0.25rem;
}

.last-words .theirs :global(.tags) {
  justify-content: end;
}

.draft-tags {
  display: flex;
  flex-wrap: wrap;
  align-content: start;
  gap: 0 0.65rem;
  min-height: 2.6rem;
  color: var(--faded-ink);
  font-size: 0.85rem;
}

.draft-tags span span {
  margin-inline-end: 0.15rem;
}

.linked {
  color: var(--ink);
  font-weight: 700;
}

header {
  display: flex;
  flex-wrap: wrap;
  align-items: baseline;
  gap: 0 1rem;
  margin-top: -0.5rem;
  padding-top: 0.6rem;
  border-top: 1px solid #e3d3ba;
}

.offered {
  margin: -3px;
  padding: 3px;
}

/* Paper can't be scrolled. */
@media screen {
  .offered {
    max-height: 20.5rem;
    overflow-y: auto;
  }
}
