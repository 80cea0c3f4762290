.flame {
  animation: flicker 0.9s ease-in-out infinite alternate;
}

@keyframes flicker {
  from { scale: 1 0.92; rotate: -4deg }
  to { scale: 0.92 1.08; rotate: 4deg }
}
