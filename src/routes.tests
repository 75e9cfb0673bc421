test "a route leads where it says, in the time that it says" (seed: Int, choice: Size) {
  var trip = Expedition(seed)
  routes = Routes(trip)
  goals = places.filter(place => routes.to(place) is not none)
  goal = goals[choice % goals.size]
  route = routes.to(goal) else panic("it was found before")
  follow(edit trip, route)
  expect trip.place == goal and trip.time == 6 * 60 + route.minutes
}

test "no route reaches a crag, or ground that she hasn't seen" (seed: Int) {
  trip = Expedition(seed)
  routes = Routes(trip)
  for place in places.filter(place => routes.to(place) is not none) {
    expect trip.has_seen(place) and trip.land.ground(place) is not :crag
  }
}

test "the nearest goal is the quickest of those with a route" {
  trip = Expedition(1)
  routes = Routes(trip)
  beside = trip.place.neighbors()[0]
  expect routes.nearest(trip.land.passes) is none
  expect routes.nearest([trip.land.passes[0], beside, trip.place]) == trip.place
  expect routes.nearest([trip.land.passes[0], beside]) == beside
}
