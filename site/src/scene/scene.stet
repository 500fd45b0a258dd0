// The view from the canoe, which fills the window behind every screen.
import ../rules/hazards { in_meters }
import ../rules/trip { Trip }
import ./bow { Bow, Stroke }
import ./camera { Camera, ease, horizon }
import ./rings { Rings }
import ./sea { Sea }
import ./shore { Shore }
import ./water { Currents, Hazards, Reeds, Ripples }

pub view Scene(trip: Trip, camera: Camera, stroke: Stroke?, is_night: Bool, is_at_sea: Bool) {
  <div class="scene" class.jolted={trip.canoe.is_dazed()}>
    <svg
      viewBox="0 0 1600 1000"
      preserveAspectRatio="xMidYMax slice"
      role="img"
      aria-label="The bow of a canoe, {if is_at_sea { "on the open sea" } else { "in fog" }}"
    >
      if is_at_sea { <Sea/> } else { <FoggyRiver trip={trip} camera={camera}/> }
      <Bow camera={camera} pots={trip.pots()} stroke={stroke} has_lantern={is_night}/>
    </svg>
    if not is_at_sea {
      for _ in 0..4 { <div class="wisp"></div> }
    }
  </div>
}

view FoggyRiver(trip: Trip, camera: Camera) {
  <Air/>
  <Ripples camera={camera}/>
  <rect width="1600" height="1000" fill="url(#veil)"/>
  <circle
    cx="1090"
    cy="330"
    r="420"
    fill="url(#sun)"
    opacity={1.0 - 0.7 * ease(camera.along / 14.0)}
  />
  <Shore camera={camera} river_length={in_meters(trip.river.length)}/>
  <Rings trip={trip}/>
  <Currents camera={camera} currents={trip.river.currents}/>
  <Reeds camera={camera}/>
  <Hazards camera={camera} trip={trip}/>
}

view Air() {
  <linearGradient id="depths" x1="0" y1="0" x2="0" y2="1">
    <stop class="sky" offset="0"/>
    <stop class="fog" offset={horizon / 1000.0}/>
    <stop class="fog" offset=".5"/>
    <stop class="water" offset="1"/>
  </linearGradient>
  <radialGradient id="veil" cx=".5" cy=".95" r=".95">
    <stop class="fog" offset=".16" stop-opacity="0"/>
    <stop class="fog" offset=".52" stop-opacity=".8"/>
    <stop class="fog" offset="1" stop-opacity="0"/>
  </radialGradient>
  <radialGradient id="sun">
    <stop class="glow" offset=".08" stop-opacity=".85"/>
    <stop class="glow" offset=".12" stop-opacity=".35"/>
    <stop class="glow" offset=".5" stop-opacity=".1"/>
    <stop class="glow" offset="1" stop-opacity="0"/>
  </radialGradient>
  <rect width="1600" height="1000" fill="url(#depths)"/>
}
