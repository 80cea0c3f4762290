.dot { --casing: #f3e3c6; --outfit: #2f7f7a; --trim: #e0485f; --glow: #a5f5d3 }
.chip { --casing: #bfd6e6; --outfit: #2c3c6b; --trim: #f0a63c; --glow: #ffe29a }
.ada { --casing: #e2d2f0; --outfit: #d99a35; --trim: #c2385a; --glow: #b5e6ff }
.otto { --casing: #d6d0c2; --outfit: #46506b; --trim: #4fa372; --glow: #c2f59b }
.pearl { --casing: #f9cfcf; --outfit: #4b3f94; --trim: #ffc94d; --glow: #ffe3f0 }

.casing { fill: var(--casing) }
.casing-shade { fill: color-mix(in srgb, var(--casing) 68%, #4a2030) }
.outfit { fill: var(--outfit) }
.trim { fill: var(--trim) }
.linen { fill: #fff8ec }
.screen { fill: #16262e; stroke: rgb(60 30 40 / 0.35); stroke-width: 5 }
.lamp { fill: #52c77e }
.blush { fill: #ff7d9c; transition: opacity 0.6s }
.sweat { fill: #8fd3ff; animation: trickle 3s ease-in infinite }

.glare, .slot, .aerial, .pearls, .line, .mouth {
  fill: none;
  stroke-linecap: round;
  stroke-linejoin: round;
}

.glare { stroke: rgb(255 255 255 / 0.14); stroke-width: 5 }
.slot { stroke: rgb(60 30 40 / 0.45); stroke-width: 4 }
.aerial { stroke: #c9ced6; stroke-width: 3 }
.pearls { stroke: #fff8ec; stroke-width: 11; stroke-dasharray: 0 11.9 }
.line, .mouth { stroke: var(--glow); stroke-width: 6 }
.eye, .mouth { fill: var(--glow) }
.mouth { transition: d 0.6s cubic-bezier(0.3, 1.5, 0.5, 1) }
.eye { animation: blink 4.5s infinite }
.heart-eye { fill: #ff6b8f; scale: 1.7; animation: throb 0.7s ease-in-out infinite alternate }

.head { transform-origin: 0 90px; animation: sway 6s ease-in-out infinite }
.head.braced { animation-duration: 0.4s }
.head.giddy { animation-duration: 1.4s }

@keyframes blink {
  0%, 94%, 100% { scale: 1 1 }
  97% { scale: 1 0.1 }
}

@keyframes sway {
  0%, 100% { rotate: -1.5deg }
  50% { rotate: 1.5deg }
}

@keyframes throb {
  to { scale: 2.05 }
}

@keyframes trickle {
  80% { opacity: 1 }
  to { translate: 0 18px; opacity: 0 }
}
