// The town at night, as it stands in a given year.
import ../rules/inventions { Invention }
import ../rules/lighting
import ../rules/registry { Registry }
import ../rules/workshops { Workshop }
import ../views/words
import ./landmarks { Landmarks, StreetScene }
import ./skyline { Terrace, height, street, width }

pub view Town(registry: Registry, year: Int) {
  live seed = registry.web.seed
  live found = registry.discoveries_up_to(year)
  live percent = lighting.percent_lit(registry, year)
  live far = skyline.terrace(@seed, 170, 1200, 5)
  live near = skyline.terrace(@seed, -10, 1270, 2)

  <svg
    class="town"
    viewBox="0 0 {width} {height}"
    preserveAspectRatio="xMidYMax slice"
    role="img"
    aria-label="The town in {year}, {@percent}% lit"
  >
    <Sky seed={@seed} percent={@percent}/>
    <g class="far"><Houses terrace={@far} found={@found}/></g>
    <Landmarks found={@found}/>
    <g class="near"><Houses terrace={@near} found={@found}/></g>
    for workshop in Workshop.all {
      <Premises
        workshop={workshop}
        discoveries={@found.count(it => registry.works[it].owner == workshop)}
      />
    }
    <rect fill="url(#river)" y={street + 10} width={width} height={height - street}/>
    <g class="reflection" transform="translate(0 {street + 140}) scale(1 -0.5)">
      <Windows terrace={@near} found={@found}/>
    </g>
    <path class="quay" d="M 0 {street} H {width} v 14 H 0 Z"/>
    for workshop in Workshop.all {
      <text class="sign" data-owner={workshop.name} x={address(workshop)} y={street + 11}>
        {words.short_name(workshop)}
      </text>
    }
    <StreetScene found={@found}/>
  </svg>
}

view Sky(seed: Int, percent: Int) {
  <defs>
    <linearGradient id="night" x2="0" y2="1">
      <stop offset="0" stop-color="#0a0f24"/>
      <stop offset="0.85" stop-color="#2b3a68"/>
    </linearGradient>
    <linearGradient id="river" x2="0" y2="1">
      <stop offset="0" stop-color="#1a2446"/>
      <stop offset="0.8" stop-color="#0c101d"/>
    </linearGradient>
    <radialGradient id="glow">
      <stop offset="0" stop-color="#ffd98a" stop-opacity="0.9"/>
      <stop offset="0.35" stop-color="#ffb75e" stop-opacity="0.35"/>
      <stop offset="1" stop-color="#ff9c4a" stop-opacity="0"/>
    </radialGradient>
  </defs>
  <rect fill="url(#night)" width={width} height={height}/>
  <path class="stars" d={skyline.stars(seed)}/>
  <path class="moon" d="M 1180 112 a 15 15 0 1 0 16 22 a 17 17 0 0 1 -16 -22 Z"/>
  <ellipse
    class="haze"
    fill="url(#glow)"
    cx="690"
    cy={street}
    rx="1000"
    ry="270"
    opacity={F64(percent) / 100.0}
  />
  <path
    class="hills"
    d="M 0 176 Q 70 150 190 186 T 520 196 T 900 190 T 1290 222 L 1440 240 V {street} H 0 Z"
  />
}

view Houses(terrace: Terrace, found: [Invention]) {
  <path class="walls" d={terrace.walls}/>
  <Windows terrace={terrace} found={found}/>
}

view Windows(terrace: Terrace, found: [Invention]) {
  for circuit in terrace.circuits {
    <path
      class="windows"
      class.lit={found.has(circuit.invention)}
      data-circuit={circuit.invention.name}
      d={circuit.windows}
    />
  }
}

// Where the middle of each workshop's building is.
table address(workshop: Workshop) -> Int {
  :quill   => 300
  :thorne  => 450
  :you     => 610
  :bellamy => 830
  :voss    => 1080
  :okoro   => 1200
}

// A workshop has a lit window for each of its discoveries, and builds upward when it runs out.
view Premises(workshop: Workshop, discoveries: Int) {
  live floors = max(2, discoveries.ceil_div(4))
  live eaves = -14 * @floors - 8

  <g
    class="premises"
    data-owner={workshop.name}
    transform="translate({address(workshop)} {street})"
  >
    <path class="front" d="M -32 0 V {@eaves} h -3 l 35 -16 l 35 16 h -3 V 0 Z"/>
    <path class="flag" d="M 0 {@eaves - 16} v -17 l 15 4 l -15 5"/>
    for at in 0..@floors * 4 {
      <rect
        class="pane"
        class.lit={at < discoveries}
        x={-25 + at % 4 * 14}
        y={-15 - at / 4 * 14}
        width="8"
        height="9"
        rx="1"
      />
    }
  </g>
}
