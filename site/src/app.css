.restaurant {
  max-width: 76rem;
  min-height: 100dvh;
  margin-inline: auto;
  padding: 0 clamp(0.75rem, 3vw, 2rem) 2rem;
  background: none;
  color: #f8e9dd;
}

header {
  display: flex;
  align-items: center;
  gap: 0.25rem;
  min-height: 4.25rem;
}

h1 {
  margin: 0 auto 0 0;
  font-size: clamp(1.15rem, 3vw, 1.8rem);
  font-style: italic;
  font-weight: 500;
}

main {
  display: grid;
  grid-template-columns: minmax(0, 1.08fr) minmax(0, 1fr);
  grid-template-rows: auto 1fr;
  align-items: start;
  gap: 1rem 1.75rem;
  padding: 0;
}

.table-side {
  display: grid;
  gap: 0.9rem;
}

#turn {
  grid-row: span 2;
  outline: none;
  scroll-margin-top: 1rem;
}

/* A large window has room for the masthead above it too. */
@media (width >= 54rem) and (height >= 34rem) {
  #turn {
    scroll-margin-top: 4.25rem;
  }
}

@media print, (width < 54rem) {
  .restaurant {
    max-width: 40rem;
  }

  main {
    grid-template-columns: minmax(0, 1fr);
  }
}

@media (width < 30rem) {
  header button {
    width: min-content;
    min-width: 3.9rem;
    padding-inline: 0.4rem;
    font-size: 0.8rem;
    line-height: 1.15;
    white-space: normal;
  }
}

/* When a napkin moves to the next sheet, a grid may leave what follows it where it was. So on paper,
   nothing that holds a napkin is a grid. */
@media print {
  main {
    display: block;
  }

  #turn {
    margin-block: 1rem;
  }
}
