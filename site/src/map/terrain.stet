// The map of the river with the fog lifted, and the route that the canoe took down it.
import ../rules/hazards { Hazard, lane_width }
import ../rules/river { Current, Drum }
import ../rules/trip { Trip }
import ../scatter { scatter }
import ./chart { Chart, Point, half_width, map_height, midstream, streamline }

pub view Terrain(trip: Trip, chart: Chart) {
  <Banks/>
  for current in trip.river.currents key current.along {
    <CurrentMark chart={chart} current={current}/>
  }
  for drum in trip.river.drums key drum.along { <DrumMark chart={chart} drum={drum}/> }
  <path class="route" d={chart.route(trip.route)}/>
  for i, hazard in trip.river.hazards key i { <HazardMark chart={chart} hazard={hazard}/> }
  for i, mishap in trip.mishaps key i {
    <g
      class="mishap"
      transform="translate({chart.point(mishap.hazard.along, mishap.across).text()})"
    >
      <path d="M0-13l3 7 8-3-4 7 7 4-8 2 2 9-7-6-6 7v-9l-9-1 7-5-5-7 9 2z"/>
    </g>
  }
  if trip.crest is :met(place) { <CrestMark at={chart.point(place.along, place.across)}/> }
  <path
    class="canoe"
    transform="translate({chart.point(trip.canoe.along, trip.canoe.across).text()})"
    d="M-2 0q22-12 44 0-22 12-44 0"
  />
}

view Banks() {
  for n in 0..120 {
    x = 10.0 * F64(n)
    inland = (half_width + 16.0 + 44.0 * scatter(n)) * (if n % 2 == 0 { -1.0 } else { 1.0 })
    <path class="grass" d="M{Point { x, y: midstream(x) + inland }.text()}l-4-6m4 6v-9m0 9l4-6"/>
  }
  <path class="sand" d={streamline(0.0)} stroke-width={2.0 * half_width + 8.0}/>
  <path class="water" d={streamline(0.0)} stroke-width={2.0 * half_width}/>
  for offset in [-33, -11, 11, 33] { <path class="flow-line" d={streamline(F64(offset))}/> }
  <text class="bank-name" x="14" y="24">"left bank"</text>
  <text class="bank-name" x="14" y={map_height - 14.0}>"right bank"</text>
}

view CurrentMark(chart: Chart, current: Current) {
  <path
    class="current"
    transform="translate({chart.point(current.along).text()}) scale(1 {current.toward.sign})"
    d="M-7-48l7 8 7-8m-14 22l7 8 7-8m-14 22l7 8 7-8m-14 22l7 8 7-8m-14 22l7 8 7-8"
  />
}

view CrestMark(at: Point) {
  <g class="crest" transform="translate({at.text()})">
    <path d="M-16 9q7-2 9-11 3-11 13-11 8 0 10 8-7-4-10 1-2 9 10 13z"/>
    <text y="-18">"the crest"</text>
  </g>
}

view DrumMark(chart: Chart, drum: Drum) {
  <g class="drummer" transform="translate({chart.drum(drum).text()})">
    if drum.village is some(name) {
      <path d="M-8 10v-10h-5l13-13 13 13h-5v10h-5v-7h-6v7z"/>
      <text y={if drum.bank == :left { -19 } else { 27 }}>
        {name}
      </text>
    } else {
      <path d="M-6-7h12q1 7-4 10l2 4h-8l2-4q-5-3-4-10"/>
    }
  </g>
}

view HazardMark(chart: Chart, hazard: Hazard) {
  middle = chart.point(hazard.along).text()

  match hazard.danger {
    :rock(lane) => <path
      class="rock"
      transform="translate({chart.point(hazard.along, lane * lane_width).text()}) rotate({lane * 70})"
      d="M-9 3l2-9 8-4 8 6v9l-9 5z"
    />
    :crocodile => <g class="crocodile" transform="translate({middle}) rotate(-80)">
      <path d="M-42 6q16-12 28-12l-4-8 8 2 2 5h14l4-7 6 1-3 8 23 3v5l-23 2 3 8-6 1-4-7h-14l-2 5-8 2 4-9q-14-4-28 1"/>
    </g>
    :hippo => <g class="hippo" transform="translate({middle})">
      <path d="M-11-2q-2-8 1-12-6-7 0-7 3 0 4 4h12q1-4 4-4 6 0 0 7 3 4 1 12 6 4 5 11-2 9-16 9t-16-9q-1-7 5-11"/>
      <path class="face" d="M-5-9h.1M5-9h.1M-6 6h.1M6 6h.1"/>
    </g>
  }
}
