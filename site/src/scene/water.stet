// The water around the bow, and what looms out of it. Shapes are drawn in centimeters.
import ../rules/hazards { in_meters, lane_width }
import ../rules/river { Current }
import ../rules/trip { Trip }
import ../scatter { scatter }
import ./camera { Camera, ease }

const ripple_spacing = 0.55
const ripple_rows: List<Text> = List.filled_by(11, row => ripple_row(row))
const reed_spacing = 0.8
const reed_clumps: List<Text> = List.filled_by(5, clump => reed_clump(clump))

fn ripple_row(row: Int) -> Text {
  var path = ""
  for n in 0..24 {
    seed = row * 100 + n * 3
    x = (F64(n) * 170.0 + scatter(seed) * 140.0 - 1300.0).round()
    y = (scatter(seed + 1) * 14.0).round()
    half = (14.0 + scatter(seed + 2) * 42.0).round()
    path.add("M{x} {y}q{half} -5 {2.0 * half} 0q{-half} -1.4 {-2.0 * half} 0")
  }

  path
}

fn reed_clump(clump: Int) -> Text {
  var path = ""
  for n in 0..22 {
    seed = clump * 100 + n * 3
    x = (scatter(seed) * 200.0 - 100.0).round()
    height = (80.0 + scatter(seed + 1) * 130.0).round()
    bend = (scatter(seed + 2) * 70.0 - 35.0).round()
    path.add(
      "M{x} 0Q{x} {-0.7 * height} {x + bend} {-height}Q{x + 6.0} {-0.6 * height} {x + 4.0} 0"
    )
  }

  path
}

// Stands its children on the water, at their size for that distance.
pub view Placed(camera: Camera, along: F64, across: F64, opacity: F64, children: view()) {
  if opacity > 0.0 and camera.project(along, across) is some(spot) {
    <g transform="translate({spot.x} {spot.y}) scale({spot.scale / 100.0})" opacity={opacity}>
      children()
    </g>
  }
}

view InFog(camera: Camera, along: F64, across: F64, children: view()) {
  <Placed camera={camera} along={along} across={across} opacity={camera.clarity(along, across)}>
    children()
  </Placed>
}

pub view Ripples(camera: Camera) {
  nearest = (camera.along / ripple_spacing).to_int_clamped() - 5

  for row in nearest..nearest + 26 {
    along = F64(row) * ripple_spacing
    path = ripple_rows[row.floor_mod(ripple_rows.size)]
    <Placed
      camera={camera}
      along={along}
      across={scatter(row) * 2.0}
      opacity={ease(1.0 - (along - camera.along) / 10.0)}
    >
      <path class="trough" d={path} transform="translate(6 2.4)"/>
      <path class="ripple" d={path}/>
    </Placed>
  }
}

pub view Reeds(camera: Camera) {
  nearest = (camera.along / reed_spacing).to_int_clamped() - 3
  bank = if camera.across < 8.0 { -2.8 } else { 18.2 }

  for clump in reverse nearest..nearest + 12 {
    <InFog camera={camera} along={F64(clump) * reed_spacing} across={bank + 0.6 * scatter(clump)}>
      <path class="reeds" d={reed_clumps[clump.floor_mod(reed_clumps.size)]}/>
    </InFog>
  }
}

pub view Currents(camera: Camera, currents: [Current]) {
  for current in currents key current.along {
    for streak in -3..8 {
      <InFog
        camera={camera}
        along={in_meters(current.along) + 0.5 * F64(streak)}
        across={camera.across}
      >
        <path
          class="current"
          stroke-dashoffset={-160.0 * camera.along}
          transform="scale({current.toward.sign} 1) translate({scatter(streak) * 160.0} 0)"
          d="M-580 0q50 -9 100 0t100 0 100 0 100 0 100 0 100 0 100 0 100 0 100 0 100 0"
        />
      </InFog>
    }
  }
}

pub view Hazards(camera: Camera, trip: Trip) {
  for i, hazard in trip.hazards key i {
    // The canoe stops with its bow at the hazard's edge, so the hazard is drawn a little beyond.
    along = in_meters(hazard.along) + 0.5
    if (along - camera.along).abs() > 8.0 or not trip.shows(hazard) { continue }
    match hazard.danger {
      :rock(lane) => <InFog camera={camera} along={along} across={in_meters(lane * lane_width)}>
        <g class.sunken={trip.river.has_sunken_rocks}><Rock is_mirrored={i % 2 == 0}/></g>
      </InFog>
      :crocodile => <InFog
        camera={camera}
        along={along}
        across={camera.across + 1.0 + 0.25 * max(0.0, along - camera.along)}
      >
        <Crocodile/>
      </InFog>
      :hippo => <InFog camera={camera} along={along} across={camera.across - 0.9}><Hippo/></InFog>
    }
  }
}

view Rock(is_mirrored: Bool) {
  <g class="rock" transform="scale({if is_mirrored { -1 } else { 1 }} 1)">
    <path d="M-175 0l50 34 90 30 80-8 60-26 70-30z" fill="#101c20" opacity=".25"/>
    <ellipse class="foam" rx="196" ry="11"/>
    <path
      d="M-182 2l16-44 42-20 34 18 22-58 58-34 56 20 30 62 34-22 46 22 24 56q-180 12-362 0"
      fill="#39474b"
    />
    <path
      d="M-90-44l22-58 58-34 8 52-34 50zM-166-42l42-20 8 36-44 14zM76-54l34-22 6 40z"
      fill="#5b6a6b"
    />
    <path d="M-10-136l56 20 30 62-10 60-52 2 10-60zM110-76l46 22 24 56-48 3z" fill="#283438"/>
    <path d="M-68-102l58-34 56 20-30 6-24-10-28 20z" fill="#6f8458"/>
  </g>
}

view Crocodile() {
  <g class="crocodile">
    <ellipse class="foam" cx="110" rx="185" ry="8"/>
    <path
      d="M-58 2q-6-14 6-14l84-2-80-42q-6-12 10-12l88 32q10-20 28-4l22 14 16-10 12 10 16-11 14 11 16-10 14 12 16-9 14 12 16-7 14 11 16-5 24 20z"
      fill="#33472c"
    />
    <path
      d="M-42-54l2 12 8-7 3 12 8-6 3 11 8-5 3 10 8-4zM-46-12l5-10 6 10 5-10 6 9 5-9 6 9z"
      fill="#f3ecd6"
    />
    <circle cx="64" cy="-36" r="6" fill="#f0c040"/>
    <ellipse cx="64" cy="-36" rx="1.6" ry="5" fill="#111"/>
  </g>
}

view Hippo() {
  <g class="hippo">
    <ellipse class="foam" cx="-50" rx="185" ry="10"/>
    <path d="M-215 0q30-92 150-88t130 88z" fill="#4a434e"/>
    <path
      d="M-62-40q-6-52 12-70-22-26-2-30 14 0 18 22 34-12 68 0 4-22 18-22 20 4-2 30 18 18 12 70z"
      fill="#5f5561"
    />
    <path d="M-80 3q-14-72 44-72h72q58 0 44 72z" fill="#7d6a74"/>
    for side in [-1, 1] {
      <circle cx={side * 36} cy="-92" r="11" fill="#a2808a"/>
      <circle cx={side * 36} cy="-91" r="6" fill="#17131a"/>
      <ellipse cx={side * 32} cy="-44" rx="11" ry="7" fill="#2c242d"/>
    }
  </g>
}
