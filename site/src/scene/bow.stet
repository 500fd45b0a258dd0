// The front of the canoe, with its cargo and the paddle.
import ../rules/river { Side }
import ./camera { Camera }

// The number tells one stroke from the next, so that each is animated afresh.
pub data Stroke { number: Int, side: Side }

// Where each pot stands, and its size, from the bow backward.
const pot_places = [
  (800, 838, 0.72), (762, 900, 0.9), (840, 904, 0.9), (738, 990, 1.15), (858, 996, 1.2),
]

pub view Bow(camera: Camera, pots: Int, stroke: Stroke?, has_lantern: Bool) {
  <g transform="rotate({camera.lean * 11.0} 800 1250)">
    if stroke is some(latest) { <Paddle key={latest.number} side={latest.side}/> }
    <g class="bobbing">
      <path
        class="wake"
        stroke-dashoffset={-60.0 * camera.along}
        d="M800 742Q640 820 500 1060M800 742Q960 820 1100 1060"
      />
      <path d="M800 715Q610 850 548 1090H1052Q990 850 800 715" fill="#04141a" opacity=".3"/>
      <Hull/>
      for i, place in pot_places key i {
        <g transform="translate({place.0} {place.1}) scale({place.2})">
          if i < pots { <Pot/> } else { <Shards/> }
        </g>
      }
      if has_lantern { <Lantern/> }
    </g>
  </g>
}

view Hull() {
  <linearGradient id="wood" x1="0" y1="0" x2="0" y2="1">
    <stop offset="0" stop-color="#a9744a"/>
    <stop offset="1" stop-color="#5e351d"/>
  </linearGradient>
  <path d="M800 668Q640 820 584 1090H1016Q960 820 800 668" fill="url(#wood)"/>
  <path d="M800 722Q676 850 634 1090H966Q924 850 800 722" fill="#2b170d"/>
  <path d="M800 770Q724 880 700 1090H900Q876 880 800 770" fill="#432616"/>
  <path class="inlay" d="M800 695Q658 835 609 1090M800 695Q942 835 991 1090"/>
  <path d="M800 708Q772 738 752 772q48-12 96 0Q828 738 800 708" fill="#8d5b36"/>

  // The prow is carved as a heron's head.
  <path d="M788 700q-4-36 4-58-8-26 10-28 10 0 14 8l34 10-36 4q-6 26-2 64z" fill="#b98454"/>
  <circle cx="805" cy="624" r="2.6" fill="#2b170d"/>
  <path d="M788 676h23M788 685h23" stroke="#b23c22" stroke-width="5"/>
}

view Pot() {
  <g class="pot">
    <path d="M-20-66q-26 14-26 38Q-46 6 0 6t46-34q0-24-26-38l5-12h-50z" fill="#c2622f"/>
    <path d="M20-66q26 14 26 38Q46 6 0 6q38-24 20-72" fill="#9c4821"/>
    <path
      d="M-43-36l11 11 11-9 10 11 11-10 11 10 10-11 11 9 11-11"
      fill="none"
      stroke="#f6e3bd"
      stroke-width="3"
    />
    <ellipse cy="-78" rx="26" ry="10" fill="#dd8a4e"/>
    <ellipse cy="-78" rx="19" ry="6" fill="#f2b93c"/>
  </g>
}

view Shards() {
  <ellipse cy="-6" rx="46" ry="14" fill="#c98f22" opacity=".7"/>
  <path
    d="M-42-24l16 6 8-16 12 18 6 18q-36 0-42-26M10-2l8-26 10 10 14-6q-4 20-32 22"
    fill="#9c4821"
  />
}

view Lantern() {
  <radialGradient id="lamplight">
    <stop offset="0" stop-color="#ffd27a" stop-opacity=".7"/>
    <stop offset=".25" stop-color="#ffb851" stop-opacity=".22"/>
    <stop offset="1" stop-color="#ffb851" stop-opacity="0"/>
  </radialGradient>
  <circle cx="842" cy="668" r="360" fill="url(#lamplight)"/>
  <path d="M842 632v20M833 653h18l4 30h-26z" fill="#ffe9ae" stroke="#3a2211" stroke-width="3"/>
}

view Paddle(side: Side) {
  <g transform="translate(780 -40) scale({side.sign} 1)">
    <ellipse class="splash" cx="370" cy="850" rx="110" ry="30"/>
    <g class="paddle">
      <path d="M170 1120L318 916" stroke="#7a4a29" stroke-width="17" stroke-linecap="round"/>
      <path d="M300 936q-4-78 104-138-12 122-104 138" fill="#b98454"/>
      <path d="M312 920l72-98" stroke="#b23c22" stroke-width="5"/>
    </g>
  </g>
}
