// The gossip on the map. Each message marks the stretch that was paddled while it was in the air.
import ../rules/message { Delivery }
import ../rules/trip { Trip, waypoint_at }
import ../wording { spoken }
import ./chart { Chart, Point, spread }

const label_y = 304.0

pub view Talk(trip: Trip, chart: Chart, chosen: Int, on.choose: Int) {
  live news = trip.gossip.delivered
  live label_gap = min(24.0, 1060.0 / F64(max(1, @news.size)))
  live label_xs = spread(@news.map(it => chart.position(it.truth.position).x), @label_gap)

  for i, delivery in @news key i {
    label = Point { x: @label_xs[i], y: label_y }
    // The keyboard chooses a message from the table instead.
    <g
      class="message news-{trip.verdict_on(delivery).name}"
      class.chosen={i == chosen}
      role="presentation"
      on.click={on.choose(i)}
    >
      <path class="stretch" d={stretch(trip, chart, delivery)}/>
      <path class="leader" d="M{heard_point(trip, chart, delivery).text()}L{label.text()}"/>
      <g transform="translate({label.text()}) scale({@label_gap / 24.0})">
        <circle r="9.5"/>
        <text class="count" y="3.8">"{i + 1}"</text>
        <text class="said" transform="rotate(42)" x="13" y="5">
          {spoken(delivery.message.words())}
        </text>
      </g>
    </g>
  }
  if @news.get(chosen) is some(delivery) {
    <Journey key={chosen} trip={trip} chart={chart} delivery={delivery}/>
  }
}

fn stretch(trip: Trip, chart: Chart, delivery: Delivery) -> Text {
  from = waypoint_at(delivery.message.seen_at_tick)
  chart.route(trip.route[from..waypoint_at(delivery.heard_at_tick) + 1])
}

fn heard_point(trip: Trip, chart: Chart, delivery: Delivery) -> Point {
  waypoint = trip.route[waypoint_at(delivery.heard_at_tick)]
  chart.point(waypoint.along, waypoint.across)
}

// One message's way from the sighting to the lookout, and from drum to drum back to the canoe.
view Journey(trip: Trip, chart: Chart, delivery: Delivery) {
  seen = chart.position(delivery.message.seen.position)
  heard = heard_point(trip, chart, delivery)
  drums = delivery.message.relay.drums().map(number => chart.drum(trip.river.drums[number]))

  <g class="journey">
    <path class="sight-line" d="M{seen.text()}L{drums[0].text()}"/>
    <path class="hops" d="M{drums.map(drum => drum.text()).join("L")}L{heard.text()}"/>
    for i, drum in drums key i { <circle class="halo" cx={drum.x} cy={drum.y} r="16"/> }
    <circle class="seen" cx={seen.x} cy={seen.y} r="6"/>
    <circle class="heard" cx={heard.x} cy={heard.y} r="6"/>
  </g>
}
