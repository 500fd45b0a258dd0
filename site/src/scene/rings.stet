// Each drumbeat sends a ring through the fog. It shows where the drum is, but not what it said.
import ../rules/hazards { in_meters }
import ../rules/trip { Trip }
import ./camera { horizon }

pub view Rings(trip: Trip) {
  latest = trip.gossip.in_the_air else trip.gossip.delivered.last()?.message else return
  drum = trip.river.drums[latest.drum()]
  nearness = 1.0 / (1.0 + in_meters((drum.along - trip.canoe.along).abs()) / 22.0)
  x = 800.0 + F64(drum.bank.sign) * 640.0 * nearness

  <g transform="translate({x} {horizon}) scale({nearness})">
    for beat in 0..latest.relay.current.beats.size
        key "{latest.seen_at_tick} {latest.drum()} {beat}" {
      <circle r="460"/>
    }
  </g>
}
