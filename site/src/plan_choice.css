.plans {
  display: grid;
  grid-template-columns: 1fr 1fr;
  padding-bottom: 0.75rem;
  border-bottom: 1px solid #e3d3ba;
  text-align: center;
}

.segmented {
  grid-column: 1 / -1;
  width: 100%;
  background: #f3e6cf;
}

button {
  flex: 1;
  min-height: 2.4rem;
  font: italic 1.2rem var(--font-heading);
}

button[aria-pressed="true"] {
  background: var(--ink);
  color: var(--paper);
}

small {
  margin-top: 0.25rem;
  color: var(--faded-ink);
  font-size: 0.8rem;
}

.best {
  color: var(--ink);
  white-space: nowrap;
}
