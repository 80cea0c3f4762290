// The restaurant, in a picture that's 640 wide and 460 high.

const roof_heights = [52, 84, 40, 68, 100, 58]

pub view Backdrop() {
  <defs>
    <radialGradient id="wall" cx="0.5" cy="0.7" r="0.8">
      <stop offset="0" stop-color="#8a3c46"/>
      <stop offset="1" stop-color="#35162b"/>
    </radialGradient>
    <linearGradient id="dusk" x2="0" y2="1">
      <stop offset="0" stop-color="#151a45"/>
      <stop offset="1" stop-color="#6a4a8c"/>
    </linearGradient>
    <radialGradient id="glow">
      <stop offset="0" stop-color="#ffd58a" stop-opacity="0.6"/>
      <stop offset="1" stop-color="#ffd58a" stop-opacity="0"/>
    </radialGradient>
  </defs>
  <rect width="640" height="460" fill="url(#wall)"/>
  <NightWindow/>
  <g transform="translate(498 128)">
    <rect width="96" height="76" rx="3" fill="#2f4a4a" stroke="#b98a4e" stroke-width="6"/>
    <circle cx="68" cy="24" r="9" fill="#e9b45f"/>
    <path d="M3 73L32 32L54 58L66 46L93 73Z" fill="#5f8a72"/>
  </g>
  <rect y="268" width="640" height="120" fill="#4c1428"/>
  for seat in 0..8 {
    <rect x={seat * 80 + 2} y="256" width="76" height="140" rx="26" fill="#6e1d36"/>
  }
  <StringLights/>
}

view NightWindow() {
  <g transform="translate(40 72)">
    <path d="M0 170V66a66 66 0 0 1 132 0V170Z" fill="url(#dusk)"/>
    <path d="M98 26a15 15 0 1 0 12 22a13 13 0 0 1 -12 -22Z" fill="#ffeebb"/>
    for (x, y) in [(26, 44), (48, 22), (44, 62), (116, 62), (14, 78)] key x {
      <circle cx={x} cy={y} r="1.3" fill="#fff"/>
    }
    for at, height in roof_heights key at {
      <rect x={at * 22} y={170 - height} width="22" height={height} fill="#1b1433"/>
      for floor in 0..height / 16 {
        <rect
          x={at * 22 + 5 + (at + floor * floor) % 3 * 4}
          y={177 - height + floor * 16}
          width="4"
          height="5"
          fill="#f6c667"
        />
      }
    }
    <path
      d="M0 170V66a66 66 0 0 1 132 0V170ZM66 0V170M0 84H132"
      fill="none"
      stroke="#2a1020"
      stroke-width="6"
    />
  </g>
}

view StringLights() {
  for left in [0, 320] {
    <path d="M{left} 4q160 56 320 0" fill="none" stroke="#1d0c17" stroke-width="2"/>
    for bulb in 1..6 {
      // The bulbs hang along the wire's parabola.
      along = F64(bulb) / 6.0
      <g transform="translate({F64(left) + 320.0 * along} {11.0 + 112.0 * along * (1.0 - along)})">
        <circle r="20" fill="url(#glow)"/>
        <ellipse rx="4" ry="6" fill="#ffe2a3"/>
      </g>
    }
  }
}

// The candle burns down a little with each round.
pub view Table(round_count: Int) {
  live wick = -78 + 4 * min(round_count, 14)

  <ellipse cx="320" cy="470" rx="420" ry="136" fill="#f6e7d0"/>
  <ellipse
    cx="320"
    cy="476"
    rx="392"
    ry="128"
    fill="none"
    stroke="#d9788a"
    stroke-width="3"
    stroke-dasharray="10 7"
  />
  <g transform="translate(492 384)">
    <circle cy={@wick - 14} r="84" fill="url(#glow)"/>
    <ellipse cy="4" rx="30" ry="8" fill="#b98a4e"/>
    <rect x="-9" y={@wick} width="18" height={2 - @wick} rx="3" fill="#fffaf0" stroke="#e3cba6"/>
    <g transform="translate(0 {@wick - 2})">
      <path class="flame" d="M0 0C-13 -4 -5 -18 0 -28C5 -18 13 -4 0 0Z" fill="#ffc24d"/>
    </g>
  </g>
  <Glass x={566} y={416}/>
  <Glass x={176} y={372}/>
}

view Glass(x: Int, y: Int) {
  <g transform="translate({x} {y})" stroke="#cdb5b5" stroke-width="2">
    <path d="M-17 -78C-26 -28 26 -28 17 -78Z" fill="rgb(255 255 255 / 0.25)"/>
    <path d="M-17 -62C-14 -36 14 -36 17 -62Z" fill="#a8284b" stroke="none"/>
    <path d="M0 -40V0"/>
    <ellipse rx="15" ry="4" fill="rgb(255 255 255 / 0.5)"/>
  </g>
}
