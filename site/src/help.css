.help {
  width: min(36rem, 100vw - 1.5rem);
  font-size: 0.95rem;
}

h2 {
  outline: none;
  font-size: 1.6rem;
  font-weight: 500;
}

h3 {
  font-size: 1.15rem;
  font-style: italic;
}

li + li {
  margin-top: 0.4rem;
}
