.scoreboard {
  display: grid;
  grid-auto-columns: 1fr;
  grid-auto-flow: column;
  gap: 0;
  margin: 0.2rem 0 0;
  padding: 0.4rem 0;
  border-radius: 0.6rem;
  background: light-dark(#f3e6cf, rgb(255 255 255 / 0.07));
  text-align: center;
}

div + div {
  border-inline-start: 1px solid light-dark(#e0cba8, rgb(255 255 255 / 0.12));
}

dt {
  color: light-dark(var(--faded-ink), #d3b9b6);
  font-size: 0.75rem;
  font-weight: 400;
}

dd {
  margin: 0;
  font: 700 1.35rem / 1.2 var(--font-heading);
}
