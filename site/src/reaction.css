p {
  margin: 0;
}

.reaction {
  display: grid;
  gap: 0.5rem;
}

.remark {
  font: italic 1.25rem / 1.35 var(--font-heading);
}

.closeness {
  display: flex;
  align-items: center;
  gap: 0.75rem;
  font-weight: 600;
}

.gauge {
  flex: 1;
  height: 0.5rem;
  border-radius: 1rem;
  background: rgb(255 255 255 / 0.12);
}

.gauge > span {
  display: block;
  height: 100%;
  border-radius: inherit;
  background: linear-gradient(90deg, #ffc24d, #ff6b8f);
  transition: width 0.6s;
}

.noticed {
  color: #d3b9b6;
}
