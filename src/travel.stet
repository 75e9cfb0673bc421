// The places that she can walk to with one command.
import ./camps { camps }
import ./expedition { Expedition }
import ./grid { Place }
import ./narration { place_name }
import ./routes { Route, Routes }

pub data Destination { name: Text, route: Route }

// The nearest deadwood, the passes, the Station and her camps, if she knows a way there.
pub fn destinations(trip: Expedition) -> List<Destination> {
  ways = Routes(trip)
  var goals = List<(Text, Place)>()
  woods = trip.land.deadwood.filter(place => trip.has_deadwood(place) and place != trip.place)
  if ways.nearest(woods) is some(place) { goals.push(("Deadwood", place)) }
  for place in trip.land.passes[..] + [trip.land.station] + camps(trip) {
    if place != trip.place { goals.push((place_name(trip, place), place)) }
  }

  goals.filter_map(((name, place)) => ways.to(place).map(route => Destination { name, route }))
}

test "she can go back to each camp, but not to a pass that she hasn't found" {
  var trip = Expedition(1)
  for _ in 0..2 {
    trip.step_for_good(:east)
    _ = trip.boil()
  }

  listed = destinations(trip)
  expect listed.map(goal => goal.name) == ["Deadwood", "Station", "Camp A"]
  expect listed[1].route == Route { steps: [:west, :west], minutes: 20 }
}
