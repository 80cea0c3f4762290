.dish {
  animation: serve 0.6s ease-out;
}

.steam {
  fill: none;
  stroke: #fff;
  stroke-width: 2.5;
  opacity: 0.45;
  animation: waft 2.7s linear infinite;
}

@keyframes serve {
  from { translate: -60px 0; opacity: 0 }
}

@keyframes waft {
  from { translate: 0 5px; opacity: 0 }
  40% { opacity: 0.6 }
  to { translate: 0 -10px; opacity: 0 }
}
