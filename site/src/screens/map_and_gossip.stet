// A trip's map and its table of gossip, which show the same chosen message.
import ../map/trip_map { Legend, TripMap }
import ../rules/trip { Trip }
import ./gossip_list { GossipList }

pub view MapAndGossip(trip: Trip) {
  // News that went wrong makes the best story, so the map opens on the first of that.
  var chosen: Int = trip.gossip.delivered.find_where(news => trip.verdict_on(news) != :good) else 0

  // Choosing the same message again brings its row back, if the table has been scrolled.
  var times_chosen = 0

  fn choose(index: Int) {
    @chosen = index
    @times_chosen += 1
  }

  <TripMap trip={trip} chosen={@chosen} on.choose={choose(value)}/>
  <Legend/>
  <GossipList trip={trip} chosen={@chosen} times_chosen={@times_chosen} on.choose={choose(value)}/>
}
