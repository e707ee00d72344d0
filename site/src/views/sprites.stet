// The things in the warehouse. Each is drawn around the origin, and then moved to its place.
import ../rules/pitch { Pitch }
import ./geometry { Point }

const bell = "M 0 -17 C -10 -17 -12 -9 -12.5 0 C -13 7 -15 10 -18 13 Q -19 16 -15 16 H 15"
  + " Q 19 16 18 13 C 15 10 13 7 12.5 0 C 12 -9 10 -17 0 -17 Z"

pub view Chime(pitch: Pitch, at: Point, sway: F64 = 0.0) {
  // As with real chimes, the higher ones are smaller.
  live scale = 1.04 - 0.018 * F64(Int(pitch))

  <g class="chime" data-pitch={pitch.name} transform={at.transform()}>
    <g transform="scale({@scale}) rotate({sway.to_fixed(1)} 0 -19)">
      <circle class="loop" cy="-19" r="3"/>
      <path class="bell" d={bell} fill={pitch.color}/>
      <path d={bell} fill="url(#sheen)"/>
      <path class="lip" d="M -15.5 11 H 15.5"/>
      <text y="5">{pitch.label}</text>
    </g>
  </g>
}

pub view Shelf(pitch: Pitch, at: Point) {
  <g class="shelf" data-pitch={pitch.name} transform={at.transform()}>
    <rect class="shadow" x="-25" y="-22" width="53" height="52" rx="5"/>
    <rect class="back" x="-25" y="-26" width="50" height="52" rx="4"/>
    <path class="frame" d="M -24 26 V -25 H 24 V 26"/>
    <rect x="-26" y="23" width="52" height="4" rx="2" fill={pitch.color}/>
    <text y="5" fill={pitch.color}>{pitch.label}</text>
  </g>
}

pub view Hammer(number: Int, at: Point) {
  <g class="hammer" transform={at.transform()}>
    <rect x="-29" y="-29" width="58" height="58" rx="9" fill="url(#hazard)"/>
    <rect class="plate" x="-24.5" y="-24.5" width="49" height="49" rx="6"/>
    <text x="-17.5" y="20">"{number}"</text>
  </g>
}

// At an angle of 0, the mallet's head touches the chime.
pub view Mallet(at: Point, angle: F64) {
  <g class="mallet" transform="{at.transform()} rotate({angle.to_fixed(1)} 18 20)">
    <path d="M 18 20 V -8"/>
    <rect x="10" y="-15" width="17" height="11" rx="3"/>
    <circle cx="18" cy="20" r="3.5"/>
  </g>
}

pub view Crate(at: Point) {
  <g class="crate" transform={at.transform()}>
    <rect class="shadow" x="-25" y="-23" width="54" height="53" rx="4"/>
    <rect class="boards" x="-26" y="-26" width="52" height="52" rx="3"/>
    <path class="seams" d="M -22 -11 H 22 M -22 0 H 22 M -22 11 H 22"/>
    <path class="braces" d="M -22.5 -22.5 H 22.5 V 22.5 H -22.5 Z M -22 22 L 22 -22"/>
  </g>
}

pub view Dock(at: Point) {
  <g class="dock" transform={at.transform()}>
    <circle r="25"/>
    <path d="M 3 -11 L -7 2 H -1 L -3 11 L 7 -2 H 1 Z"/>
  </g>
}

// Robots are round and small enough not to touch when one follows another round a corner.
pub view Robot(at: Point, gaze: Point = Point {}) {
  <g class="robot" transform={at.transform()}>
    <ellipse class="shadow" cy="16" rx="20" ry="8"/>
    <rect class="wheel" x="-18" y="4" width="9" height="15" rx="4"/>
    <rect class="wheel" x="9" y="4" width="9" height="15" rx="4"/>
    <circle r="19.5" fill="url(#shell)"/>
    <g transform="translate({gaze.x * 3.0} {gaze.y * 2.5 + 3.0})">
      <rect class="visor" x="-13" y="-7" width="26" height="14" rx="7"/>
      <path class="eyes" d="M {gaze.x * 2.0 - 5.0} -1.5 v 3 m 10 -3 v 3"/>
    </g>
  </g>
}

pub view Paints() {
  <defs>
    <linearGradient id="sheen">
      <stop offset="0" stop-color="white" stop-opacity="0.1"/>
      <stop offset="0.22" stop-color="white" stop-opacity="0.6"/>
      <stop offset="0.5" stop-color="white" stop-opacity="0"/>
      <stop offset="1" stop-color="black" stop-opacity="0.25"/>
    </linearGradient>
    <radialGradient id="shell" cx="0.38" cy="0.25" r="0.85">
      <stop offset="0" stop-color="white"/>
      <stop offset="1" stop-color="#9fadc4"/>
    </radialGradient>
    <radialGradient id="lamplight">
      <stop offset="0" stop-color="#ffd48a" stop-opacity="0.24"/>
      <stop offset="1" stop-color="#ffd48a" stop-opacity="0"/>
    </radialGradient>
    <pattern
      id="hazard"
      width="12"
      height="12"
      patternUnits="userSpaceOnUse"
      patternTransform="rotate(45)"
    >
      <rect width="12" height="12" fill="#1a1710"/>
      <rect width="6" height="12" fill="#e9b949"/>
    </pattern>
  </defs>
}
