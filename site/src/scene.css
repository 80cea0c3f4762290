.scene {
  position: relative;
  overflow: hidden;
  border-radius: 1.1rem;
  box-shadow: 0 1rem 3rem rgb(0 0 0 / 0.45);
  container-type: inline-size;
  scroll-margin: 0.75rem;
}

svg {
  display: block;
  width: 100%;
}

text {
  fill: var(--ink);
  font: italic 14px var(--font-heading);
  text-anchor: middle;
}

.envelope {
  animation: slide-over 0.6s 0.5s ease-out backwards;
}

.rising {
  fill: #ff7d9c;
  opacity: 0;
  animation: rise 3.6s linear infinite;
}

.bubble {
  position: absolute;
  min-width: 17cqw;
  margin: 0;
  padding: 1.6cqw 2.8cqw;
  border-radius: 3cqw;
  background: #fff;
  filter: drop-shadow(0 0.6cqw 1cqw rgb(40 10 20 / 0.35));
  font: 700 4.2cqw / 1.15 var(--font-heading);
  text-align: center;
  white-space: nowrap;
  animation: blurt 0.35s cubic-bezier(0.3, 1.6, 0.5, 1);
}

.bubble small {
  display: block;
  color: var(--faded-ink);
  font: 400 max(2cqw, 0.65rem) var(--font-sans);
}

.bubble::after {
  position: absolute;
  top: calc(100% - 1px);
  left: 4cqw;
  width: 4cqw;
  height: 3cqw;
  background: inherit;
  clip-path: polygon(20% 0, 100% 0, 0 100%);
  content: "";
}

.bubble.yours {
  bottom: 6%;
  left: 3%;
  color: #1f4f9e;
}

.bubble.theirs {
  top: 5%;
  right: 3%;
  min-width: 30cqw;
  color: #b0234a;
}

@keyframes blurt {
  from { scale: 0.5; opacity: 0 }
}

@keyframes slide-over {
  from { translate: 0 -34px; opacity: 0 }
}

@keyframes rise {
  20% { opacity: 0.85 }
  to { translate: 0 -220px; opacity: 0 }
}
