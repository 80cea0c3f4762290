.whole-menu {
  display: flex;
  flex-direction: column;
  gap: 0.75rem;
  width: min(68rem, 100vw - 1.5rem);
  max-width: none;
  height: min(46rem, 100dvh - 1.5rem);
}

header {
  display: flex;
  align-items: baseline;
  gap: 1rem;
}

h2 {
  margin: 0;
  font-size: clamp(1.1rem, 4vw, 1.6rem);
  font-weight: 500;
}

header button {
  margin-inline-start: auto;
}

h3 {
  margin: 0.8rem 0 0.3rem;
  font-size: 1.05rem;
  font-style: italic;
}

h3:first-child {
  margin-top: 0;
}

.pages {
  display: grid;
  flex: 1;
  grid-template: minmax(0, 1fr) / 2fr 3fr;
  gap: 1.25rem;
  min-height: 0;
}

.pages > div {
  padding: 3px;
  overflow-y: auto;
}

@media (width < 44rem) {
  .pages {
    grid-template: minmax(0, 2fr) minmax(0, 3fr) / 1fr;
    gap: 0.5rem;
  }

  .kinds {
    border-bottom: 1px solid #d8bf98;
  }
}
