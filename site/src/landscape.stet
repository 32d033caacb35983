// The scenery behind the bridge: a stream between two banks, by day or by night.
import ./geometry { ground, shore }

pub view Landscape(near_edge: F64) {
  <g>
    <linearGradient id="sky" x2="0" y2="1">
      <stop class="sky-top" offset="0"/>
      <stop class="sky-bottom" offset="0.8"/>
    </linearGradient>
    <rect class="sky" width="1000" height="280"/>
    <circle class="sun" cx="690" cy="58" r="18"/>
    <path class="cloud" d="M290 60h84M314 49h38M540 68h56M556 58h20"/>
    <path class="far-hills" d="M0 200Q150 150 300 196T620 200T1000 180V280H0Z"/>
    <path class="near-hills" d="M0 220Q220 200 420 228T1000 214V280H0Z"/>
    <path class="water" d="M0 246Q250 238 500 246T1000 246V280H0Z"/>
    <path class="ripples" d="M280 260h46M390 269h30M480 257h56M600 268h40M690 260h28"/>
    <g transform="translate({near_edge} {ground})"><Bank/></g>
    <g transform="translate({1000.0 - near_edge} {ground}) scale(-1 1)"><Bank/></g>
    <g transform="translate(950 {ground})"><Strawberry/></g>
  </g>
}

// The cliff's edge is at the origin.
view Bank() {
  <g>
    <path
      class="blades"
      d="M-132 2Q-136-70-166-112Q-124-76-122 2M-118 2Q-116-80-88-124Q-106-66-108 2M-30 2Q-32-30-48-52Q-24-34-23 2"
    />
    <path class="earth" d="M-400 0H0L-4 34-16 52-8 82-18 106 4 140H-400Z"/>
    <path class="deep-earth" d="M-400 84Q-350 93-300 84Q-200 66-130 84T-8 82L-18 106 4 140H-400Z"/>
    <path class="pebbles" d="M-50 46h8M-110 58h4M-190 44h9M-70 116h6M-160 110h10M-240 120h4"/>
    <path
      class="turf"
      d="M-400-1H0Q9 6 0 15Q-14 24-28 14Q-48 26-70 14Q-96 26-120 14Q-150 26-180 14Q-230 26-300 14Q-350 26-400 14Z"
    />
  </g>
}

// A strip of grass at the foot of the far bank.
pub view Shore() {
  <path class="turf" transform="translate(0 {shore})" d="M812 20Q822-1 856-1H1000V20Z"/>
}

// This is why the ants want to cross.
view Strawberry() {
  <g transform="rotate(12)">
    <path class="berry" d="M0 2C-30-6-48-52-30-70Q-16-82 0-74Q16-82 30-70C48-52 30-6 0 2Z"/>
    <path class="seeds" d="M-20-56v2M0-54v2M20-56v2M-12-38v2M11-38v2M0-20v2M-27-42v2M27-42v2"/>
    <path class="turf" d="M0-66-26-68-12-78-20-90-3-82 2-98 6-82 22-88 14-77 28-67Z"/>
  </g>
}
