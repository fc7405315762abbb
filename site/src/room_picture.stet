// The room at night, and the amplifier that stands in it.
import ./amp { Gain }
import ./scene
import ./speakers { Volume }

const floor_y = 366.0

pub view Room() {
  <defs>
    <linearGradient id="wall" x2="0" y2="1">
      <stop stop-color="#171a22"/>
      <stop offset="1" stop-color="#2b2a31"/>
    </linearGradient>
    <linearGradient id="floor" x2="0" y2="1">
      <stop stop-color="#35251b"/>
      <stop offset="1" stop-color="#1f1510"/>
    </linearGradient>
    <linearGradient id="sky" x2="0" y2="1">
      <stop stop-color="#101b33"/>
      <stop offset="1" stop-color="#34405f"/>
    </linearGradient>
    <pattern id="wallpaper" width="44" height="44" patternUnits="userSpaceOnUse">
      <path d="M0 0v44M22 16l4 6-4 6-4-6z" fill="none" stroke="#fff" stroke-opacity="0.035"/>
    </pattern>
  </defs>
  <rect width={scene.width} height={floor_y} fill="url(#wall)"/>
  <rect width={scene.width} height={floor_y} fill="url(#wallpaper)"/>
  <Window/>
  <rect y={floor_y} width={scene.width} height={scene.height - floor_y} fill="url(#floor)"/>
  for board in -9..=9 {
    <path d="M{480 + board * 58} {floor_y}L{480 + board * 92} {scene.height}" stroke="#0005"/>
  }
  <rect y={floor_y - 14.0} width={scene.width} height="14" fill="#3b3638"/>
  <path d="M0 {floor_y - 13.5}H{scene.width}" stroke="#ffffff14"/>
}

// The neighbors are mostly asleep.
view Window() {
  <g transform="translate(742 78)">
    <rect width="160" height="176" fill="url(#sky)"/>
    <path d="M124 22a17 17 0 1 0 17 25a14 14 0 0 1-17-25z" fill="#e9e3c8" opacity="0.85"/>
    <path d="M0 176v-58h30v-18h36v40h20v-26l19-13l19 13v16h36v46z" fill="#0c1120"/>
    <path d="M40 112h6v8h-6zM52 134h6v8h-6zM102 126h6v8h-6zM10 140h6v8h-6z" fill="#d9a04b"/>
    <path d="M0 0h160v176H0zM80 0v176M0 88h160" fill="none" stroke="#3b3638" stroke-width="6"/>
    <rect x="-12" y="176" width="184" height="8" rx="2" fill="#474143"/>
  </g>
}

// `loudness` runs from 0 to 1.
pub view Amplifier(is_on: Bool, gain: Gain, volume: Volume, loudness: F64) {
  <defs>
    <pattern id="grille" width="5" height="5" patternUnits="userSpaceOnUse">
      <path d="M0 0l5 5M5 0l-5 5" stroke="#b39a6e" stroke-opacity="0.4" stroke-width="0.8"/>
    </pattern>
  </defs>
  <ellipse cx="150" cy="404" rx="136" ry="15" fill="#0007"/>
  <path d="M34 206l54 10v196l-54-20z" fill="#141112"/>
  <path d="M34 206l54 10l160-11l-52-8z" fill="#38312f"/>
  <path
    d="M116 206q26-18 52-3"
    fill="none"
    stroke="#0d0b0b"
    stroke-width="5"
    stroke-linecap="round"
  />
  <g transform="matrix(0.89 -0.062 0 1 88 216)">
    <rect width="180" height="196" rx="7" fill="#252020" stroke="#0d0b0b"/>
    <rect x="10" y="10" width="160" height="30" rx="3" fill="#cdb27a"/>
    <circle cx="24" cy="25" r="5" fill="#2a2220"/>
    <Knob x={68.0} share={gain / 11.0}/>
    <Knob x={108.0} share={F64(volume) / 100.0}/>
    if is_on {
      <circle cx="152" cy="25" r="12" fill="#ff4a2e" opacity="0.35"/>
    }
    <circle
      cx="152"
      cy="25"
      r="6"
      fill={if is_on { "#ff5a3c" } else { "#4b1a14" }}
      stroke="#2a2220"
    />
    <rect x="10" y="48" width="160" height="138" rx="4" fill="#30271f"/>
    <circle cx="90" cy="117" r="60" fill="#14100e"/>
    <circle cx="90" cy="117" r="54" fill="#ff9c3c" opacity={loudness * 0.35}/>
    <circle cx="90" cy="117" r={38.0 + 5.0 * loudness} fill="none" stroke="#0008" stroke-width="3"/>
    <circle cx="90" cy="117" r={16.0 + 4.0 * loudness} fill="#3b312a"/>
    <rect x="10" y="48" width="160" height="138" rx="4" fill="url(#grille)" stroke="#e6d6b0"/>
  </g>
}

view Knob(x: F64, share: F64) {
  <g transform="translate({x} 25) rotate({300.0 * share - 150.0})">
    <circle r="9" fill="#1b1615"/>
    <path d="M0-2v-6" stroke="#f3e6cf" stroke-width="2" stroke-linecap="round"/>
  </g>
}

// `spin` is how many seconds it has been running.
pub view Fan(spin: F64) {
  <g transform="translate(920 338)">
    <ellipse cy="56" rx="26" ry="6" fill="#4c6a68"/>
    <path d="M10 0Q4 30 0 54" fill="none" stroke="#4c6a68" stroke-width="6"/>
    <rect y="-9" width="26" height="18" rx="8" fill="#5d807d"/>
    <g transform="scale(0.6 1) rotate({(spin * 700.0).floor_mod(360.0).round()})">
      for blade in 0..3 {
        <ellipse cy="-15" rx="10" ry="13" fill="#b9a574" transform="rotate({blade * 120})"/>
      }
    </g>
    <ellipse rx="20" ry="32" fill="none" stroke="#86a5a1" stroke-width="2"/>
    <ellipse rx="4" ry="6" fill="#86a5a1"/>
  </g>
}
