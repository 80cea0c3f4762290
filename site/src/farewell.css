section {
  display: grid;
  gap: 1.25rem;
}

.row {
  justify-content: center;
}

button {
  min-height: 2.6rem;
  font-size: 1rem;
}
