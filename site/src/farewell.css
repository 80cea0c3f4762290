section {
  display: grid;
  grid-template-columns: minmax(0, 1fr);
  gap: 1.25rem;
}

.row {
  justify-content: center;
}

button {
  max-width: 100%;
  min-height: 2.6rem;
  font-size: 1rem;
  white-space: normal;
}

button:not(.primary) {
  background: rgb(255 255 255 / 0.1);
}

button:not(.primary):hover {
  background: rgb(255 255 255 / 0.18);
}

/* See the note on printing in app.css. */
@media print {
  section { display: block }
  .row { margin-block: 1.25rem }
}
