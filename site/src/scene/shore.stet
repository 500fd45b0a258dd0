// The banks, which show only where the fog thins, at the jetty and at the landing.
import ../scatter { scatter }
import ./camera { Camera, ease }
import ./water { Placed }

const frond_angles = [-172, -146, -118, -88, -58, -30, -6, 20, 162]

pub view Shore(camera: Camera, river_length: F64) {
  <Village camera={camera} from={9.0} clarity={ease(1.0 - camera.along / 14.0)}/>
  <Village
    camera={camera}
    from={river_length + 7.0}
    clarity={ease(1.0 - (river_length - camera.along) / 26.0)}
  />
}

view Village(camera: Camera, from: F64, clarity: F64) {
  if clarity == 0.0 { return }
  <g class="village" opacity={clarity}>
    for n in reverse 0..26 {
      side = if n % 2 == 0 { -1.0 } else { 1.0 }
      <Placed
        camera={camera}
        along={from + F64(n / 2) * (3.0 + 0.2 * F64(n))}
        across={8.0 + side * (12.0 + 2.5 * scatter(n))}
        opacity={0.92 * (-0.3 * F64(n / 2)).exp()}
      >
        <g transform="scale({-side} 1)">
          <path d="M-3000 20V-150q500-120 1000-20 300-140 700-20 300-80 600 80 300 10 600 50 300 10 560 60z"/>
          <path d="M-3000 20H460q-300 60-900 90T-3000 200z" opacity=".18"/>
          <Palm height={520.0 + 330.0 * scatter(n + 50)} lean={260.0 * scatter(n + 90) - 60.0}/>
          if n < 2 { <Drummer/> } else if n % 3 != 1 and n < 10 { <Hut/> }
        </g>
      </Placed>
    }
  </g>
}

pub view Palm(height: F64, lean: F64) {
  <path d="M-116 0Q-110 {-0.6 * height} {lean - 107.0} {-height}h14Q-88 {-0.6 * height} -84 0z"/>
  for angle in frond_angles {
    <path
      transform="translate({lean - 100.0} {-height}) rotate({angle}) scale(1 {if angle.abs() > 90 { -1 } else { 1 }})"
      d="M0 0Q130-70 250 30l-40-18-4 20-28-32-8 26-24-34-12 28-20-32-14 26-18-26-16 20-14-16z"
    />
  }
}

view Hut() {
  <path
    fill-rule="evenodd"
    d="M20 0v-110h-20v-14h24v-110h-54q110-70 170-180 60 110 170 180h-54v110h24v14h-20v130h-12v-130h-102v110h-12v-110h-102v110zM116-124h48v-84h-48z"
  />
}

view Drummer() {
  <g transform="translate(110 -14) scale(1.15)">
    <circle cx="6" cy="-166" r="14"/>
    <circle cx="-9" cy="-177" r="9"/>
    <path d="M-12-148q16-7 28 2l-4 48 14 70h-12l2 30h-9l-5-30h-10l-5 30h-9l2-30h-8l16-70z"/>
    <path d="M40-88h44q4 40-14 62l8 28h-32l8-28q-18-22-14-62zM92-68h32q3 32-10 48l6 28h-24l6-28q-13-16-10-48z"/>
    <path class="arm" d="M8-140l24 26 32 12M6-140l34-6 22-34"/>
  </g>
}
