// The quickest ways over the ground that she has seen.
import graph
import ./calendar { Minute, daylight_from }
import ./expedition { Expedition }
import ./grid { Direction, Place, places, square_count }
import ./land { Land }

// `minutes` leaves out any night on the way.
pub data Route { steps: List<Direction>, minutes: Int }

pub type Routes { paths: graph.ShortestPaths }

// The routes from where she stands.
pub fn Routes.new(trip: Expedition) -> Routes { Routes.starting_at(trip, trip.place) }

pub fn Routes.starting_at(trip: Expedition, start: Place) -> Routes {
  var search = graph.Search.new(square_count)
  search.start([graph.Step { to: start.index(), cost: 0 }])
  while search.next() is some((index, _)) {
    for direction in Direction.all {
      next = places[index].toward(direction) else continue
      if trip.has_seen(next) and trip.land.ground(next).minutes is some(minutes) {
        _ = search.relax(graph.Step {
          to: next.index(),
          cost: u32(minutes),
          edge: u32(Int(direction)),
        })
      }
    }
  }

  Routes { paths: search.paths }
}

pub fn Routes.to(self, goal: Place) -> Route? {
  path = try @paths.path(goal.index())
  Route { steps: path.edges.map(edge => Direction.all[edge]), minutes: path.cost }
}

pub fn Routes.nearest(self, goals: [Place]) -> Place? {
  costs = goals.filter_map(goal => @paths.cost(goal.index()).map(cost => (goal, cost)))
  costs.min_by(((_, cost)) => cost).map(((goal, _)) => goal)
}

// Where and when these steps end, if she sleeps wherever night stops her, or none if that would be
// the last night. This doesn't try the walk on a copy, which would see weather that hasn't come.
pub fn end_of_walk(
  land: Land,
  start: Place,
  departure: Minute,
  steps: [Direction],
) -> (Place, Minute)? {
  claim if result is some(end) { end == walked(land, start, departure, steps) }
  claim if result is some(end) { end.1 == departure or end.1 < calendar.days * 24 * 60 }

  var place = start, time = departure
  for at, direction in steps {
    invariant (place, time) == walked(land, start, departure, steps[..at])
    invariant time == departure or time < calendar.days * 24 * 60

    place = place.toward(direction) else panic("a route stays on the map")
    minutes = land.ground(place).minutes else panic("a route avoids the crags")
    time = (try calendar.first_light(time)) + minutes
  }

  (place, time)
}

// A plan's rows and the real walk are both held to this.
pub spec fn walked(land: Land, start: Place, departure: Int, steps: [Direction]) -> (Place, Int) {
  last = steps.last() else return (start, departure)
  (from, time) = walked(land, start, departure, steps[..steps.size - 1])
  place = from.toward(last) else from
  (place, daylight_from(time) + (land.grounds[place.index()].minutes else 0))
}

// When `follow` would get her there, or none if night would stop her on the way.
pub fn arrival(trip: Expedition, route: Route) -> Minute? {
  (_, time) = try end_of_walk(trip.land, trip.place, trip.time, route.steps)
  has_slept = time > trip.time + route.minutes
  if has_slept { none } else { time }
}

// If night falls or her time is up, this returns false and leaves her where she got to.
pub fn follow(edit trip: Expedition, route: Route) -> Bool {
  claim trip.has_no_step_since(old trip)

  for direction in route.steps {
    invariant trip.has_no_step_since(old trip)

    trip.step_for_good(direction) catch refusal {
      if refusal is not :too_dark | :too_late { panic("only the clock stops a journey") }
      return false
    }
  }

  true
}
