// Lagos, as one long strip that slides past the bus. Each stop's part is drawn from its own origin,
// and the pavement is at y = 212.
import ../rules/route { Stop }

pub const stop_spacing = 1500

const signs: List<Text> = [
  "GOD'S TIME BARBING", "PURE WATER", "NO CREDIT TODAY", "AMALA JOINT", "VULCANIZER",
  "PHONE DOCTOR", "LACE & ANKARA", "SURE BANKER", "PATENT MEDICINE", "COLD MINERALS", "PHOTOCOPY",
]

const walls: List<Literal> = [
  "#e7a977", "#8fbfb0", "#e9d6a3", "#d98c7c", "#a9b7d3", "#cdbf8d", "#e6c0b2",
]

const awnings: List<Literal> = ["#b8372b", "#1d6f63", "#27508f", "#6a3a86"]

// The far towers differ by a fixed pattern, so the skyline is the same on every visit.
pub view Skyline() {
  for i in -20..70 {
    height = 70 + (i * 37).floor_mod(11) * 9
    <rect
      class="tower"
      x={i * 52}
      y={212 - height}
      width={38 + (i * 5).floor_mod(4) * 7}
      height={height}
    />
  }
}

pub view Shops() {
  for i in 0..46 {
    <g transform="translate({i * 165 - 1300} 212)"><Shop number={i}/></g>
  }
}

view Shop(number: Size) {
  live height = if number % 3 == 1 { 112 } else { 72 }

  <rect y={-@height} width="148" height={@height} fill={walls[number % walls.size]}/>
  <path d="M-5 {-@height} l12 -11 h134 l12 11Z" fill="#94553b"/>
  if number % 3 == 1 {
    <path
      d="M18 -91 h112"
      stroke="#4a4a55"
      stroke-width="19"
      stroke-dasharray="26 17"
      opacity="0.7"
    />
    <rect x="104" y={-@height - 31} width="22" height="21" rx="5" fill="#2b2730"/>
  }
  <path
    d="M14 -21 h120"
    stroke="#3b2f2c"
    stroke-width="42"
    stroke-dasharray="52 16"
    opacity="0.75"
  />
  <rect x="5" y="-65" width="138" height="18" fill={awnings[number % awnings.size]}/>
  <text class="shop-sign" x="74" y="-52" text-anchor="middle">{signs[number % signs.size]}</text>
  if number % 4 == 2 { <Palm/> }
}

view Palm() {
  <g transform="translate(156 0)" fill="none" stroke-linecap="round">
    <path d="M0 0 Q-6 -70 4 -132" stroke="#6d4c33" stroke-width="6"/>
    <path
      d="M4 -132 q-24 -12 -40 12 M4 -132 q24 -14 42 10 M4 -132 q-14 -24 -34 -16 M4 -132 q14 -26 34 -18 M4 -132 q-20 4 -22 28 M4 -132 q20 4 22 28"
      stroke="#2f7d4a"
      stroke-width="7"
    />
  </g>
}

pub view Landmark(stop: Stop) {
  match stop {
    :ojota => <Footbridge/>
    :maryland => <Mall/>
    :yaba => <Railway/>
    :cms => <Cathedral/>
  }
}

view Footbridge() {
  <g fill="none" stroke="#5f7f96">
    <path d="M-170 212 L-20 74 H960 L1110 212 M20 74 V212 M920 74 V212" stroke-width="10"/>
    <path d="M-170 192 L-24 56 H964 L1110 192" stroke-width="3"/>
    <path d="M-20 64 H960" stroke-width="16" stroke-dasharray="2 14"/>
  </g>
  <rect x="50" y="40" width="230" height="38" rx="3" fill="#17714a"/>
  <text class="billboard" x="165" y="67" text-anchor="middle">"THIS IS LAGOS"</text>
}

view Mall() {
  <path d="M-60 212 V44 L340 26 V212Z" fill="#2c2b33"/>
  <rect x="20" y="52" width="270" height="52" rx="3" fill="#d9483b"/>
  <text class="billboard" x="155" y="86" text-anchor="middle">"SHINE YOUR EYE"</text>
}

view Railway() {
  <path d="M-500 82 H1400" stroke="#9b9488" stroke-width="12"/>
  <path d="M-480 147 H1400" stroke="#9b9488" stroke-width="130" stroke-dasharray="16 220"/>
  <path d="M-220 74 V40 H270 Q305 44 318 74Z" fill="#f1ece2"/>
  <path d="M-220 68 H313" stroke="#c62f25" stroke-width="10"/>
  <path d="M-208 52 H280" stroke="#34414f" stroke-width="11" stroke-dasharray="28 10"/>
}

view Cathedral() {
  <path d="M870 212 V20 h70 V212 M960 212 V48 l80 -18 V212 M-150 212 V30 h76 V212" fill="#6f8fa8"/>
  <path
    d="M905 30 V200 M1000 56 V200 M-112 40 V200"
    stroke="#d6e6ee"
    stroke-width="54"
    stroke-dasharray="4 8"
    opacity="0.6"
  />
  <path d="M40 212 V48 l5 -26 l7 20 h36 l7 -20 l5 26 V92 H190 l45 -44 l45 44 V212Z" fill="#c9c0ae"/>
  <path
    d="M62 88 V62 q8 -14 16 0 V88Z M223 110 V84 q12 -22 24 0 V110Z M70 42 V12 M62 21 h16"
    fill="#5d566b"
    stroke="#5d566b"
    stroke-width="3"
  />
}
