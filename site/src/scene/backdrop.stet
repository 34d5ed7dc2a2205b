// The sky, the far country and the bare hill. The season's colors come from the style sheet.
import ../rules/plots { all_plots }
import ./perspective { ground, height, outline, width }

const hillside = "M0 330C50 170 270 116 500 116S950 170 1000 330V750H0Z"

pub view Backdrop() {
  <g>
    <linearGradient id="sky" x2="0" y2="1">
      <stop class="sky-top" offset="0"/>
      <stop class="sky-low" offset="0.8"/>
    </linearGradient>
    <radialGradient id="sunlight" cx="0.45" cy="0.05" r="0.95">
      <stop offset="0" stop-color="#fffbd0" stop-opacity="0.45"/>
      <stop offset="0.55" stop-color="#c8d880" stop-opacity="0"/>
      <stop offset="1" stop-color="#1f4a22" stop-opacity="0.3"/>
    </radialGradient>
    <rect width={width} height="340" fill="url(#sky)"/>
    <g class="sun"><circle r="52" opacity="0.3"/><circle r="34"/></g>
    for (x, y, size) in [(130, 112, 1.0), (420, 52, 0.7), (770, 100, 1.2)] key x {
      <g transform="translate({x} {y}) scale({size})">
        <path
          class="cloud"
          d="M-52 0a14 14 0 0 1 12-24 24 24 0 0 1 44-10 18 18 0 0 1 30 10 13 13 0 0 1 14 24Z"
        />
      </g>
    }
    <path class="far-hills" d="M0 165Q90 115 200 150T480 150 780 140 1000 130V400H0Z"/>
    <path class="near-hills" d="M0 200Q80 170 220 200T780 200Q900 165 1000 192V400H0Z"/>
    <Village/>
    <path class="hillside" d={hillside}/>
    <Turf/>
    <path d={hillside} fill="url(#sunlight)"/>
    <path class="fence" d="M0 {height - 7.0}H{width}"/>
    <path class="fence posts" d="M0 {height - 6.0}H{width}"/>
  </g>
}

view Village() {
  <g>
    <path fill="#f6eedb" d="M922 184v-26h11v14h22v12ZM964 190v-12h20v12ZM34 194v-14h26v14Z"/>
    <path
      fill="#b4614a"
      d="M920 158l7.5-19 7.5 19ZM933 172v-7h19l5 7ZM961 178l6-8h14l6 8ZM30 180l8-10h18l8 10Z"
    />
  </g>
}

// The mown plots, with a few tufts and daisies that are scattered by arithmetic on their places.
view Turf() {
  for i, plot in all_plots key i {
    tuft = ground(plot, across: F64(i * 7 % 5 - 2) * 0.13, down: F64(i * 5 % 7 - 3) * 0.18)
    <path
      class="turf shade-{(plot.depth() + 3 * (plot.column % 2)) / 2 % 3}"
      d={outline(plot, size: 0.9)}
    />
    if i % 4 == 0 { <path class="tuft" d="M{tuft.svg()}l-3-5m6 5v-7m3 7l3-5"/> }
    if i % 6 == 3 { <circle class="daisy" cx={tuft.x} cy={tuft.y} r="2.4"/> }
  }
}
