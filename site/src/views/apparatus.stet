// The twitching wire itself. It hangs from a hook into a cup of mercury, and circles a magnet.

pub view Apparatus() {
  <svg
    class="apparatus"
    viewBox="0 0 400 380"
    role="img"
    aria-label="A wire circling a magnet, beside a battery"
  >
    <defs>
      <radialGradient id="candlelight">
        <stop offset="0" stop-color="#f2c14e" stop-opacity="0.26"/>
        <stop offset="1" stop-color="#f2c14e" stop-opacity="0"/>
      </radialGradient>
    </defs>
    <circle fill="url(#candlelight)" cx="210" cy="190" r="190"/>
    <path class="wood" d="M 22 338 H 378 l 8 12 v 12 H 14 v -12 Z"/>
    <Pile/>
    <path class="brass" d="M 152 338 V 70 q 0 -30 30 -30 H 270 v 20 M 138 336 h 28"/>
    <path class="lead" d="M 76 186 C 70 120 120 170 152 118 M 110 328 C 150 372 220 350 262 326"/>
    <path
      class="current"
      d="M 76 186 C 70 120 120 170 152 118 V 70 q 0 -30 30 -30 H 270 v 20 M 262 326 C 220 350 150 372 110 328"
    />
    <path class="brass" d="M 270 316 v 20 m -30 0 h 60"/>
    <path class="mercury" d="M 202 254 q 4 64 68 64 q 64 0 68 -64 Z"/>
    <ellipse class="surface" cx="270" cy="254" rx="68" ry="17"/>
    <ellipse class="ripple" cx="270" cy="254" rx="44" ry="10"/>
    <Magnet/>
    <g transform="translate(270 62)">
      <g class="swing">
        <g class="reach">
          <path class="wire" d="M 0 0 V 192"/>
          <circle class="spark" cy="192" r="4"/>
        </g>
      </g>
      <circle class="hook" r="5"/>
    </g>
    // This copy shows for the half of each turn in which the wire is behind the magnet.
    <g class="in-front"><Magnet/></g>
    <path
      class="glass"
      d="M 198 212 q -4 108 72 108 q 76 0 72 -108 a 72 17 0 0 0 -144 0 a 72 17 0 0 0 144 0"
    />
  </svg>
}

view Magnet() {
  <path class="magnet" d="M 261 196 v 58 a 9 3 0 0 0 18 0 v -58 Z"/>
  <ellipse class="pole" cx="270" cy="196" rx="9" ry="3"/>
}

// Volta's battery is a pile of copper and zinc discs.
view Pile() {
  for disc in 0..15 {
    <rect
      class={if disc % 2 == 0 { "copper" } else { "zinc" }}
      x="42"
      y={328 - disc * 10}
      width="68"
      height="9"
      rx="3"
    />
  }
  <path class="glass" d="M 38 338 V 176 M 114 338 V 176"/>
}
