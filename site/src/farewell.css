section {
  display: grid;
  grid-template-columns: minmax(0, 1fr);
  gap: 1.25rem;
}

.row {
  justify-content: center;
}

/* See the note on printing in app.css. */
@media print {
  section { display: block }
  .row { margin-block: 1.25rem }
}
