// The map in a frame that zooms, and the key to its marks.
import extra/zoomable { Zoom, Zoomable }
import ../rules/trip { Trip }
import ./chart { Chart, map_height, map_width }
import ./talk { Talk }
import ./terrain { Terrain }

pub view TripMap(trip: Trip, chosen: Int, on.choose: Int) {
  // The whole river is too small to read on a phone, so there it opens on just a part.
  var zoom = Zoom.new(scale: if Window.matches_media("(max-width: 600px)") { 2.4 } else { 1.0 })
  live chart = Chart { river_length: trip.river.length }

  task keep_chosen_in_view {
    restart on chosen

    news = trip.gossip.delivered.get(chosen) else return
    x = @chart.position(news.truth.position).x / map_width
    margin = 0.5 / @zoom.scale
    @zoom = Zoom.new(scale: @zoom.scale, x: x.clamp(margin, 1.0 - margin))
  }

  <div class="map" style.--map-width={map_width} style.--map-height={map_height}>
    <Zoomable label="Map of your trip" zoom={edit @zoom} fills={true}>
      <svg
        viewBox="0 0 {map_width} {map_height}"
        role="img"
        aria-label="The river, with your route and the gossip"
      >
        <Terrain trip={trip} chart={@chart}/>
        <Talk trip={trip} chart={@chart} chosen={chosen} on.choose={on.choose(value)}/>
      </svg>
    </Zoomable>
  </div>
}

pub view Legend() {
  <ul class="legend" aria-label="Key to the map">
    <li><i class="key-route"></i>"your route"</li>
    <li><i class="key-stretch news-good"></i>"news on its way, which arrived good"</li>
    <li><i class="key-stretch news-stale"></i>"stale"</li>
    <li><i class="key-stretch news-late"></i>"late"</li>
    <li><i class="key-seen"></i>"where she saw you"</li>
    <li><i class="key-hops"></i>"drum to drum"</li>
    <li><i class="key-heard"></i>"where you heard it"</li>
  </ul>
}
