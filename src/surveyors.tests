// Surveyors who play whole games, for other tests to watch. They know roughly where the passes
// are, as the shepherds would tell them, and otherwise only what a player sees.
import ./calendar
import ./expedition { Expedition, pack_size }
import ./grid { Place, places }
import ./land { Pass }
import ./routes { Routes }
import ./standings

// Boils once on each pass, and never goes back.
pub fn hasty_survey(seed: Int) -> Expedition {
  var trip = Expedition(seed)
  for pass in nearer_end_first(trip) { boil_at(edit trip, trip.land.place_of(pass)) }
  trip
}

// Takes the game's first hint and boils at the Station, then on each pass, and at the Station
// again.
pub fn round_trip_survey(seed: Int) -> Expedition {
  var trip = Expedition(seed)
  _ = trip.boil()
  for pass in nearer_end_first(trip) { boil_at(edit trip, trip.land.place_of(pass)) }
  boil_at(edit trip, trip.land.station)
  trip
}

// Boils at the foot of each pass, on top, and at the foot again.
pub fn methodical_survey(seed: Int) -> Expedition {
  var trip = Expedition(seed)
  for pass in nearer_end_first(trip) {
    top = trip.land.place_of(pass)
    foot = Place { x: top.x, y: top.y + 3 }
    for place in [foot, top, foot] { boil_at(edit trip, place) }
  }

  trip
}

// Boils on each pass, and then goes to and fro between the two that are hardest to tell apart.
pub fn shrewd_survey(seed: Int) -> Expedition {
  var trip = hasty_survey(seed)
  for _ in 0..8 {
    best = trip.land.place_of(favorite(trip))
    boil_at(edit trip, if trip.place == best { closest_rival(trip, best) } else { best })
  }

  trip
}

fn closest_rival(trip: Expedition, best: Place) -> Place {
  notebook = trip.notebook()
  rivals = trip.land.passes.filter(place => place != best)
  rivals.min_by(place => {
    rise = notebook.rise(best, place) else panic("she has boiled on every pass")
    F64(rise.metres) / F64(rise.doubt)
  }) else panic("there are other passes")
}

// The pass that the notebook puts lowest.
pub fn favorite(trip: Expedition) -> Pass {
  standings.favorite(trip) else panic("she boiled on no pass")
}

fn nearer_end_first(trip: Expedition) -> List<Pass> {
  if trip.place.x < grid.columns / 2 { copy Pass.all[..] } else { Pass.all.reversed() }
}

// Gives up when the time or the fuel has run out.
fn boil_at(edit trip: Expedition, goal: Place) {
  while not trip.is_over() {
    if trip.place == goal and trip.fuel > 0 {
      _ = trip.boil()
      return
    }

    if calendar.is_dark(trip.time) {
      trip.rest()
    } else if trip.fuel < pack_size and trip.has_deadwood(trip.place) {
      trip.gather()
    } else {
      ways = Routes(trip)
      route = ways.to(next_stop(trip, ways, goal) else return) else panic("it was in reach")
      trip.step_for_good(route.steps[0])
    }
  }
}

fn next_stop(trip: Expedition, ways: Routes, goal: Place) -> Place? {
  if ways.nearest(trip.land.deadwood.filter(place => trip.has_deadwood(place))) is some(wood) {
    is_close = ways.to(wood) is some(route) and route.minutes <= 40
    if trip.fuel == 0 or (is_close and trip.fuel < 3) { return wood }
  }

  if trip.fuel > 0 and ways.to(goal) is not none { return goal }
  frontier = places.filter(place => place.neighbors().any(next => not trip.has_seen(next)))
  prospects = frontier.filter_map(place => {
    distance = (place.x - goal.x).abs() + (place.y - goal.y).abs()
    ways.to(place).map(route => (place, route.minutes + 30 * distance))
  })

  prospects.min_by(((_, minutes)) => minutes).map(((place, _)) => place)
}
