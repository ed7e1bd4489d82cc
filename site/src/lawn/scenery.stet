// The house and its garden. A narrow screen crops the sides, so the house is in the middle.
import ./lot { Lot }

pub view Scenery(lot: Lot) {
  <svg
    class="scenery lot-{lot.name}"
    viewBox="0 0 1200 480"
    preserveAspectRatio="xMidYMax slice"
    aria-hidden="true"
  >
    <defs>
      <linearGradient id="sky" x2="0" y2="1">
        <stop offset="0" stop-color="#8fcbee"/>
        <stop offset="0.6" stop-color="#eef7ee"/>
      </linearGradient>
      <pattern id="boards" width="10" height="11" patternUnits="userSpaceOnUse">
        <path class="seam" d="M0 10.5 h10"/>
      </pattern>
      <pattern id="iron" width="11" height="10" patternUnits="userSpaceOnUse">
        <path class="seam" d="M5 0 v10"/>
      </pattern>
      <pattern id="pickets" y="256" width="17" height="60" patternUnits="userSpaceOnUse">
        <path class="trim" d="M3 60 V8 l5.5 -7 l5.5 7 V60 Z M0 17 h17 v5 H0 Z M0 42 h17 v5 H0 Z"/>
      </pattern>
    </defs>
    <rect width="1200" height="480" fill="url(#sky)"/>
    <path class="cloud" d="M270 92 a20 20 0 0 1 22 -28 a30 30 0 0 1 56 -6 a22 22 0 0 1 30 34 Z"/>
    <path class="cloud" d="M850 84 a16 16 0 0 1 18 -22 a26 26 0 0 1 48 -4 a17 17 0 0 1 24 26 Z"/>
    <path
      class="far"
      d="M0 300 V215 q50 -50 110 -12 q70 -46 130 0 q60 -30 120 10 H840 q50 -56 120 -18 q60 -44 120 -4 q60 -30 120 4 V300 Z"
    />
    <Trees/>
    <rect class="hedge" y="272" width="1200" height="40"/>
    <path fill="url(#pickets)" d="M0 256 h380 v56 H0 Z M820 256 h380 v56 H820 Z"/>
    <rect class="grass" y="308" width="1200" height="172"/>
    <path class="mown" d="M0 326 h1200 v18 H0 Z M0 366 h1200 v26 H0 Z M0 424 h1200 v36 H0 Z"/>
    <path class="path" d="M574 308 h52 l44 172 H530 Z"/>
    <House/>
    <Flag/>
  </svg>
}

view Trees() {
  <path class="trunk" d="M150 300 q8 -70 -4 -110 l-44 -50 m46 60 l50 -62 m-52 52 l4 -70"/>
  for (x, y, r) in [(66, 138, 46), (222, 132, 50), (148, 96, 64), (116, 150, 38), (182, 152, 34)]
      key x {
    <circle class="blossom" cx={x} cy={y} r={r}/>
  }
  for (x, y, r) in [(58, 122, 24), (130, 72, 32), (178, 106, 22), (230, 116, 26), (104, 132, 17)]
      key x {
    <circle class="blossom lit" cx={x} cy={y} r={r}/>
  }
  <path class="trunk gum" d="M1090 300 q-10 -80 6 -130 l34 -60 m-36 76 l-52 -54 m54 36 l-12 -84"/>
  for (x, y, r) in [(1030, 128, 48), (1082, 76, 58), (1148, 108, 52)] key x {
    <ellipse class="gum-leaves" cx={x} cy={y} rx={r} ry={r * 3 / 5}/>
  }
}

view House() {
  live roof = "M366 160 L478 66 H722 L834 160 Z"

  <path class="brick" d="M690 40 h34 v8 h-4 v40 h-26 v-40 h-4 Z"/>
  <rect class="wall" x="392" y="156" width="416" height="146"/>
  <rect fill="url(#boards)" x="392" y="156" width="416" height="146"/>
  <path class="roof" d={@roof}/>
  <path fill="url(#iron)" d={@roof}/>
  <path class="gable" d="M528 158 L600 92 L672 158 Z"/>
  <circle class="glass" cx="600" cy="132" r="11"/>
  <rect class="shade" x="392" y="160" width="416" height="40"/>
  for x in [440, 680] {
    <rect class="glass" x={x} y="204" width="80" height="64"/>
    <path class="frame" d="M{x + 40} 204 v64 M{x} 228 h80"/>
  }
  <rect class="door" x="575" y="204" width="50" height="98"/>
  <rect class="glass" x="588" y="217" width="24" height="30" rx="10"/>
  <circle fill="#f2c94c" cx="616" cy="260" r="2.5"/>
  <path class="roof" d="M356 184 q4 -24 26 -24 H818 q22 0 26 24 Z"/>
  <rect class="trim" x="354" y="182" width="492" height="6"/>
  for x in [378, 548, 652, 822] {
    <path class="frame" d="M{x} 188 V302 M{x - 17} 188 q17 2 17 20 q0 -18 17 -20"/>
  }
  <rect class="brick" x="366" y="298" width="468" height="14"/>
  for x in [410, 450, 494, 706, 750, 790] {
    <ellipse class="hedge" cx={x} cy="302" rx="26" ry="18"/>
    <path class="flowers" d="M{x - 12} 298 h0.1 m13 -6 h0.1 m10 10 h0.1 m-14 5 h0.1"/>
  }
}

view Flag() {
  <g class="flag">
    <path class="frame" d="M900 312 V128"/>
    <path class="cloth" d="M902 132 q28 -8 54 0 t54 0 v48 q-28 8 -54 0 t-54 0 Z"/>
    <text x="956" y="162" textLength="88" lengthAdjust="spacingAndGlyphs">"AUCTION"</text>
  </g>
}
