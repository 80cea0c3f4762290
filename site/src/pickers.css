.tags {
  display: flex;
  flex-wrap: wrap;
  gap: 0.3rem;
}

.tags button {
  padding: 0.15rem 0.6rem;
  border: 1px solid color-mix(in srgb, currentColor 40%, transparent);
  border-radius: 1rem;
  color: inherit;
  font-size: 0.85rem;
  line-height: 1.4;
}

.tags button:hover {
  background: color-mix(in srgb, currentColor 12%, transparent);
}

.tags button[aria-pressed="true"] {
  border-color: var(--ink);
  background: var(--ink);
  color: var(--paper);
}

.words {
  display: grid;
  grid-template-columns: repeat(auto-fill, minmax(8.6rem, 1fr));
  gap: 0.4rem;
}

.words button {
  display: grid;
  grid-template-columns: auto 1fr;
  align-content: center;
  align-items: center;
  gap: 0 0.5rem;
  min-height: 3rem;
  padding: 0.25rem 0.6rem;
  border: 1px solid #e3d3ba;
  border-radius: 0.6rem;
  background: #fffdf8;
  line-height: 1.2;
  text-align: start;
}

.words button:hover,
.words button[aria-pressed="true"] {
  border-color: var(--wine);
}

.words button[aria-pressed="true"] {
  background: #fde6e6;
  box-shadow: 0 0 0 1px var(--wine);
}

.picture {
  font-size: 1.45rem;
}

button:has(.dots) .picture {
  grid-row: span 2;
}

.name {
  font-weight: 600;
}

.dots {
  min-height: 1.2em;
  font-size: 0.7rem;
  letter-spacing: 0.1em;
}

.none {
  margin: 1rem 0;
  font-style: italic;
  text-align: center;
}
