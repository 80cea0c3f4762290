.plans {
  display: grid;
  grid-template-columns: 1fr 1fr;
  padding-bottom: 0.75rem;
  border-bottom: 1px solid #e3d3ba;
  text-align: center;
}

button {
  width: 100%;
  min-height: 2.6rem;
  border: 1px solid #d8bf98;
  background: #fffdf8;
  font: italic 1.2rem var(--font-heading);
  text-align: center;
}

div:first-child > button { border-radius: 1.3rem 0 0 1.3rem }
div:last-child > button { border-radius: 0 1.3rem 1.3rem 0 }

button:hover {
  border-color: var(--wine);
}

button[aria-pressed="true"] {
  border-color: var(--ink);
  background: var(--ink);
  color: var(--paper);
}

small {
  display: block;
  margin-top: 0.25rem;
  color: #6f5a60;
  font-size: 0.8rem;
}

.best {
  color: var(--ink);
  white-space: nowrap;
}
