// The end of the flood, where the fog has lifted and the banks fall away.
import ../scatter { scatter }
import ./camera { horizon }
import ./shore { Palm }

// Where each gull flies, and its size.
const gull_places = [
  (330, 215, 1.3), (430, 290, 0.8), (560, 372, 0.55), (1090, 365, 0.6), (1210, 270, 1.0),
  (1320, 190, 1.5),
]

pub view Sea() {
  <linearGradient id="sunset" x1="0" y1="0" x2="0" y2="1">
    <stop offset="0" stop-color="#8fcbe6"/>
    <stop offset=".6" stop-color="#fde7bf"/>
    <stop offset="1" stop-color="#ffb870"/>
  </linearGradient>
  <linearGradient id="ocean" x1="0" y1="0" x2="0" y2="1">
    <stop offset="0" stop-color="#1c6a9c"/>
    <stop offset="1" stop-color="#25b1ae"/>
  </linearGradient>
  <g class="sea">
    <rect width="1600" height={horizon} fill="url(#sunset)"/>
    <circle class="sun" cx="800" cy={horizon} r="120" opacity=".3"/>
    <circle class="sun" cx="800" cy={horizon} r="72"/>
    <rect y={horizon} width="1600" height={1000.0 - horizon} fill="url(#ocean)"/>
    for row in 0..22 { <Swell row={row}/> }
    for side in [-1, 1] { <Headland side={side}/> }
    <path class="sail" d="M1010 424v-52q24 20 34 52zM1002 428h48l-8 8h-34z"/>
    for i, (x, y, size) in gull_places key i {
      <g transform="translate({x} {y}) scale({size})">
        <path class="gull" style.animation-delay="{-700 * i}ms" d="M-30 0q16-18 30 0 14-18 30 0"/>
      </g>
    }
  </g>
}

// A row of waves, with the sun's glitter in the middle of it.
view Swell(row: Int) {
  depth = F64(row * row + 3 * row + 4)
  glitter = 50.0 + 0.4 * depth + 50.0 * scatter(row)

  <g class="swell" style.animation-delay="{-430 * row}ms" stroke-width={1.5 + depth / 110.0}>
    <path
      class="whitecaps"
      d="M{-100.0 - 300.0 * scatter(row + 30)} {horizon + depth}H1700"
      stroke-dasharray="{14.0 + depth / 4.0} {130.0 + depth + 90.0 * scatter(row + 60)}"
    />
    <path class="glitter" d="M{800.0 - glitter} {horizon + depth}h{2.0 * glitter}"/>
  </g>
}

view Headland(side: Int) {
  <g transform="translate({800 + 800 * side} 520) scale({-0.42 * F64(side)} .42)">
    <path class="sand" d="M-40-150Q500-130 900-10 560 90-40 130z"/>
    <g class="land">
      <path d="M-40-230q200-60 340 60 200 20 300 130Q300 20-40 30z"/>
      <g transform="translate(230 -90)"><Palm height={760.0} lean={150.0}/></g>
      <g transform="translate(480 -50)"><Palm height={480.0} lean={210.0}/></g>
    </g>
  </g>
}
