import ./surveyors

test "a route leads where it says, in the time that it says" (seed: Int, choice: Size) {
  var trip = Expedition(seed)
  routes = Routes(trip)
  goals = places.filter(place => routes.to(place) is not none)
  goal = goals[choice % goals.size]
  route = routes.to(goal) else panic("it was found before")
  expect follow(edit trip, route)
  expect trip.place == goal and trip.time == 6 * 60 + route.minutes
}

test "no route reaches a crag, or ground that she hasn't seen" (seed: Int) {
  trip = Expedition(seed)
  routes = Routes(trip)
  for place in places.filter(place => routes.to(place) is not none) {
    expect trip.has_seen(place) and trip.land.ground(place) is not :crag
  }
}

test "the nearest goal is the quickest of those with a route" {
  trip = Expedition(1)
  routes = Routes(trip)
  beside = trip.place.neighbors()[0]
  expect routes.nearest(trip.land.passes) is none
  expect routes.nearest([trip.land.passes[0], beside, trip.place]) == trip.place
  expect routes.nearest([trip.land.passes[0], beside]) == beside
}

test "after a long survey, each route keeps to ground that she has seen, and none is quicker" {
  trip = surveyors.hasty_survey(each(0..5))
  routes = Routes(trip)
  expect routes.to(trip.place)?.minutes == 0
  for goal in places {
    route = routes.to(goal) else continue
    var place = trip.place, minutes = 0
    for direction in route.steps {
      place = place.toward(direction) else panic("a route stays on the map")
      expect trip.has_seen(place)
      minutes += trip.land.ground(place).minutes else panic("a route avoids the crags")
    }

    expect place == goal and minutes == route.minutes

    // If one more step never beats a route, then nothing does.
    for next in goal.neighbors().filter(next => trip.has_seen(next)) {
      step = trip.land.ground(next).minutes else continue
      expect routes.to(next) is some(onward) and onward.minutes <= minutes + step
    }
  }
}

test "the arrival that's foretold is the one that she gets, at any hour of the five days" {
  set_time_limit(120s)
  var trip = Expedition(each(1, 88))
  for _ in 0..each(0..3) { trip.step_for_good(:east) }
  loop {
    routes = Routes(trip)
    for goal in places {
      route = routes.to(goal) else continue
      var walked = copy trip
      has_arrived = follow(edit walked, route)
      expect arrival(trip, route) == if has_arrived { walked.time } else { none }
    }

    if trip.is_over() { break }
    trip.rest()
  }
}
