// What the inventions bring to the town besides lit windows. Each drawing's origin is on the
// street.
import ../rules/inventions { Invention }
import ./skyline { street, width }

// These stand behind the nearest houses.
pub view Landmarks(found: [Invention]) {
  <g transform="translate(0 {street})">
    <ClockTower is_lit={found.has(:clock)}/>
    <Hotel has_lift={found.has(:lift)}/>
    <Lighthouse is_lit={found.has(:lighthouse)}/>
    if found.has(:wireless) { <Mast/> }
    if found.has(:dynamo) { <Chimney x={395} height={128}/> }
    if found.has(:aluminium) { <Furnace/> }
    if found.has(:station) { <PowerStation/> }
  </g>
}

// These stand in front of everything else.
pub view StreetScene(found: [Invention]) {
  <g transform="translate(0 {street})">
    if found.has(:telegraph) { <Wires has_telephone={found.has(:telephone)}/> }
    if found.has(:arc_lamp) { <ArcLamp/> }
    if found.has(:town_lighting) { <StreetLamps/> }
    if found.has(:tramway) { <Tram/> }
    if found.has(:cable) { <CableShip/> }
  </g>
}

view ClockTower(is_lit: Bool) {
  <g transform="translate(720 0)">
    <path class="stone" d="M -15 0 V -92 h -3 v -34 h 3 L 0 -158 L 15 -126 h 3 v 34 h -3 V 0 Z"/>
    if is_lit {
      <circle data-landmark="clock" fill="url(#glow)" cy="-109" r="34"/>
    }
    <circle class="dial" class.lit={is_lit} cy="-109" r="11"/>
    <path class="hands" d="M 0 -117 v 8 l 5 3"/>
  </g>
}

view Hotel(has_lift: Bool) {
  <g transform="translate(950 0)">
    <path class="stone" d="M -24 0 V -122 l 7 -12 h 7 a 10 10 0 0 1 20 0 h 7 l 7 12 V 0 Z"/>
    <path class="shaft" d="M -5 -122 h 10 V 0 h -10 Z"/>
    if has_lift {
      <rect class="lamp lift" data-landmark="lift" x="-4" y="-120" width="8" height="10"/>
    }
  </g>
}

view Lighthouse(is_lit: Bool) {
  <g transform="translate(1375 0)">
    if is_lit {
      <g data-landmark="lighthouse" transform="translate(0 -100)">
        <path class="beam" d="M 0 0 L -330 -26 V 26 Z"/>
        <circle fill="url(#glow)" r="36"/>
      </g>
    }
    <path
      class="stone"
      d="M -60 0 l 26 -16 l 21 -5 l 6 -70 h -4 v -4 h 5 v -11 l 6 -7 l 6 7 v 11 h 5 v 4 h -4 l 6 70 l 24 7 l 28 14 Z"
    />
    <rect class="dial" class.lit={is_lit} x="-4" y="-104" width="8" height="8"/>
  </g>
}

view Mast() {
  <g data-landmark="wireless" transform="translate(60 -92)">
    <path class="iron" d="M -12 0 L 0 -56 L 12 0 M -9 -14 H 9 L -6 -28 H 6 L -3 -42"/>
    <circle class="wave" cy="-58" r="40"/>
    <circle class="wave later" cy="-58" r="40"/>
    <circle class="lamp" cy="-58" r="2"/>
  </g>
}

view Chimney(x: Int, height: Int) {
  <g transform="translate({x} {-height})">
    <circle class="smoke" r="9"/>
    <circle class="smoke later" r="9"/>
    <path class="stone" d="M -5 0 h 10 l 3 {height} h -16 Z"/>
  </g>
}

view PowerStation() {
  <g data-landmark="station">
    <Chimney x={135} height={135}/>
    <Chimney x={195} height={135}/>
    <path class="stone" d="M 120 0 V -92 l 45 -18 l 45 18 V 0 Z"/>
    for at in 0..5 {
      <path class="lamp" d="M {131 + at * 15} -62 v -22 a 4 4 0 0 1 8 0 v 22 Z"/>
    }
  </g>
}

view Furnace() {
  <g data-landmark="aluminium">
    <circle class="fire" fill="url(#glow)" cx="1262" cy="-92" r="42"/>
    <path class="stone" d="M 1240 0 l 14 -88 h 16 l 14 88 Z"/>
  </g>
}

const pole_gap = 120

view Wires(has_telephone: Bool) {
  live spans = "q {pole_gap / 2} 12 {pole_gap} 0 ".repeat(width / pole_gap + 1)

  <g data-landmark="telegraph">
    for x in 30..width by pole_gap {
      <path class="iron" d="M {x} 0 v -50 m -6 4 h 12 m -12 6 h 12"/>
    }
    <path class="wire" d="M {30 - pole_gap} -46 {@spans}"/>
    <path class="pulse" d="M {30 - pole_gap} -46 {@spans}"/>
    if has_telephone {
      <path class="wire" data-landmark="telephone" d="M {30 - pole_gap} -40 {@spans}"/>
      <path class="pulse reply" d="M {30 - pole_gap} -40 {@spans}"/>
    }
  </g>
}

view ArcLamp() {
  <g data-landmark="arc_lamp" transform="translate(690 0)">
    <path class="cone" d="M 0 -62 L -44 0 H 44 Z"/>
    <path class="iron" d="M 0 0 V -60"/>
    <circle fill="url(#glow)" cy="-63" r="38"/>
    <circle fill="#fff" cy="-63" r="3.5"/>
  </g>
}

view StreetLamps() {
  <g data-landmark="town_lighting">
    for x in 0..width by 60 {
      <path class="iron" d="M {x} 0 v -22"/>
      <circle fill="url(#glow)" cx={x} cy="-24" r="22"/>
      <circle class="lamp" cx={x} cy="-24" r="2.4"/>
      <ellipse class="glint" fill="url(#glow)" cx={x} cy="26" rx="9" ry="17"/>
    }
  </g>
}

view Tram() {
  <g class="tram" data-landmark="tramway">
    <path class="iron" d="M 20 -21 l -10 -18"/>
    <rect fill="#a33d2e" y="-21" width="46" height="19" rx="3"/>
    for at in 0..5 {
      <rect class="lamp" x={4 + at * 8} y="-18" width="6" height="7"/>
    }
    <circle fill="url(#glow)" cx="50" cy="-7" r="13"/>
  </g>
}

view CableShip() {
  <g data-landmark="cable" transform="translate(1290 27)">
    <path class="hull" d="M -42 -10 H 44 l -10 11 H -36 Z M -4 -10 v -15 h 7 v 15 Z"/>
    <path class="iron" d="M -24 -10 v -30 M 22 -10 v -34 L 44 -10 M -42 -9 q -14 3 -22 18"/>
    for at in 0..6 { <circle class="lamp" cx={-26 + at * 10} cy="-5" r="1.2"/> }
  </g>
}
