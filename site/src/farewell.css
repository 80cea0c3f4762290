section {
  display: grid;
  gap: 1.25rem;
}

.row {
  justify-content: center;
}

button {
  min-height: 2.6rem;
  font-size: 1rem;
}

button:not(.primary) {
  background: rgb(255 255 255 / 0.1);
}

button:not(.primary):hover {
  background: rgb(255 255 255 / 0.18);
}
