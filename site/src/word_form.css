form {
  display: grid;
  grid-template-columns: 1fr auto;
  gap: 0.5rem;
  max-width: none;
}

form :global(input),
form button {
  width: 100%;
  min-height: 2.9rem;
  font-size: 1.1rem;
}

form button {
  padding-inline: 1.5rem;
}
