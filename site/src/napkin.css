svg {
  display: block;
  width: 100%;
  border-radius: 6px;
  box-shadow: 0 1rem 3rem rgb(0 0 0 / 0.45);
  animation: slide-in 0.6s ease-out;
}

.pen-line,
.retraced {
  stroke-dasharray: 1;
  animation: draw 2s 0.2s linear backwards;
}

.stop {
  animation: appear 0.4s backwards;
}

/* At this width, fourteen rounds fit on one sheet. A longer napkin goes on to the next. */
@media print {
  svg {
    max-width: 440px;
    margin-inline: auto;
    box-shadow: none;
  }
}

@keyframes draw {
  from { stroke-dashoffset: 1 }
}

@keyframes appear {
  from { opacity: 0 }
}
