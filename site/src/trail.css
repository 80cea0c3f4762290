.trails {
  display: grid;
  gap: 0.4rem;
}

h3 {
  margin: 0;
  color: #d3b9b6;
  font-size: 1rem;
  font-style: italic;
  font-weight: 500;
}

.trail {
  display: flex;
  flex-wrap: wrap;
  gap: 0.5rem;
  margin: 0;
  padding: 0;
  list-style: none;
}

li {
  display: grid;
  margin: 0;
  padding: 0.4rem 0.7rem;
  border-radius: 0.6rem;
  background: rgb(255 255 255 / 0.07);
  font-size: 0.78rem;
  font-weight: 700;
  letter-spacing: 0.04em;
  line-height: 1.35;
  text-align: center;
  break-inside: avoid;
}

small {
  font-weight: 400;
}
