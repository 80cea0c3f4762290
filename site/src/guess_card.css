p,
h2,
li {
  margin: 0;
}

h2 {
  font-size: clamp(1.25rem, 2.2vw, 1.6rem);
  font-weight: 500;
  text-align: center;
}

h3 {
  margin: 0.7rem 0 0.15rem;
  font-size: 1.05rem;
  font-style: italic;
  font-weight: 500;
}

.intro {
  margin-top: 0.4rem;
  text-align: center;
}

.clues {
  margin: 0;
  padding: 0;
  list-style: none;
}

li {
  display: grid;
  grid-template-columns: 6.5rem 1fr;
  align-items: center;
  gap: 0.5rem;
  padding: 0.2rem 0;
  border-top: 1px solid #eadcc5;
  break-inside: avoid;
}

.said {
  display: grid;
  font-size: 0.8rem;
  line-height: 1.25;
}

.said .yours {
  font-size: 0.7rem;
}

.clue-tags {
  display: flex;
  flex-wrap: wrap;
  gap: 0.15rem;
  font-size: 0.85rem;
}

.clue-tags span {
  padding: 0 0.35rem;
  border-radius: 1rem;
}

.guessed {
  background: var(--ink);
  color: var(--paper);
}

/* These stay on the screen while a long dinner's clues scroll past. */
.answers {
  position: sticky;
  top: 0;
  display: grid;
  grid-template-columns: repeat(4, minmax(0, 1fr));
  gap: 0.5rem;
  padding: 0.6rem 0 0.75rem;
  border-bottom: 1px solid #d8bf98;
  background: var(--paper);
}

label {
  gap: 0.1rem;
}

label span {
  text-transform: capitalize;
}

select {
  width: 100%;
  min-height: 2.4rem;
}

.complaint,
button {
  grid-column: 1 / -1;
}

button {
  min-height: 2.9rem;
  font-size: 1.1rem;
}

@media (width < 34rem), (54rem <= width < 72rem) {
  .answers {
    grid-template-columns: 1fr 1fr;
  }
}

@media (height < 34rem) {
  .answers {
    position: static;
  }
}
