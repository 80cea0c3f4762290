.waiter {
  display: grid;
  justify-items: center;
  gap: 0.6rem;
  padding: 1rem;
  border: 1px dashed #d8bf98;
  border-radius: 0.6rem;
  text-align: center;
}

svg {
  width: 5rem;
}

p {
  max-width: 19rem;
  margin: 0;
  color: var(--faded-ink);
}

button {
  min-height: 2.6rem;
  border: 1px solid var(--wine);
  background: #fffdf8;
  font-size: 1rem;
}

button:hover {
  background: #fde6e6;
}

b {
  color: var(--wine);
}
