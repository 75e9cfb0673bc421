// The stops that she means to make, and where and when each would happen. This is all worked out
// from the map and the clock. Trying a stop on a copy of the survey would see weather that hasn't
// come.
import ./calendar { Minute, daylight_from }
import ./camps { camp_with_letter }
import ./expedition { Expedition, boiling_minutes, gathering_minutes, pack_size, resting_minutes }
import ./grid { Direction, Place }
import ./land { Pass }
import ./notebook { Boiling }
import ./routes { Routes, end_of_walk, walked }

pub const max_stops = 8

// A place as she names it. A letter may have no camp, which is for the plan to refuse in its turn.
pub type Site = station | pass(Pass) | camp(Char)

pub fn Site.place(self, trip: Expedition) -> Place? {
  match self {
    :station => trip.land.station
    :pass(pass) => trip.land.place_of(pass)
    :camp(letter) => camp_with_letter(trip, letter)
  }
}

// Only `boil_at` names its place. The others depend on where the stop before leaves her.
pub type Stop = boil_at(Site) | boil | gather | rest

pub fn Stop.is_boiling(self) -> Bool { self is :boil_at(_) | :boil }

// Why a stop can't be added, or can no longer be made. The first that applies is given.
pub table Obstacle | message: Str {
  plan_full        | "A plan holds no more than {max_stops} stops."
  blocked          | "Nothing can follow a stop that has become impossible."
  no_camp          | "You have no camp with that letter."
  no_way           | "You know no way there."
  no_deadwood      | "You know the way to no more deadwood."
  no_fuel          | "You'd have no fuel to boil."
  no_room          | "Your pack would be full."
  last_night       | "It would mean sleeping through the last night."
}

// A stop as it would go. She takes `steps` to `place`, and the boiling, gathering or rest lasts
// from `begins` to `ends`, and leaves her `fuel`.
pub data Leg {
  stop: Stop,
  steps: List<Direction>,
  place: Place,
  begins: Minute,
  ends: Minute,
  fuel: Int,
}

// There's a leg for each stop up to the first that's impossible, and `obstacle` says why that is.
pub data Schedule { legs: List<Leg>, obstacle: Obstacle? = none }

pub type Plan { pub readonly stops: List<Stop> = [] }
  claim @stops.size <= 8

pub fn Plan.new() -> Plan { Plan {} }

pub fn Plan.add(edit self, trip: Expedition, stop: Stop) {
  if @stops.size == max_stops { fail Obstacle.plan_full }
  schedule = @schedule(trip)
  if schedule.obstacle is not none { fail Obstacle.blocked }
  _ = next_leg(trip, schedule.legs, stop)
  @stops.push(stop)
}

pub fn Plan.remove_last(edit self) { _ = @stops.pop() }

pub fn Plan.remove_first(edit self) { _ = @stops.remove(0) }

pub fn Plan.schedule(self, trip: Expedition) -> Schedule {
  claim if result.legs.first() is some(leg) {
    @stops.first() == leg.stop and leg.starts_from(trip) and leg.spares_last_night(trip)
  }

  var legs = List<Leg>()
  for stop in @stops {
    leg = next_leg(trip, legs, stop) catch obstacle { return Schedule { legs, obstacle } }
    legs.push(leg)
  }

  Schedule { legs }
}

// The doubt on how far `pass` is above `base` after these legs, or none if either would still have
// no reading.
pub fn doubt_after(trip: Expedition, legs: [Leg], base: Pass, pass: Pass) -> Size? {
  boilings = legs
    .filter(leg => leg.stop.is_boiling())
    .map(leg => { Boiling { place: leg.place, time: leg.begins } })

  trip.notebook().doubt_after(boilings, trip.land.place_of(base), trip.land.place_of(pass))
}

// Takes her to where and when the first leg of a schedule begins. She keeps to its steps even if
// she sees a quicker way, so that the row that she read comes true.
pub fn approach(edit trip: Expedition, leg: Leg) {
  claim if succeeds and leg.starts_from(old trip) {
    trip.place == leg.place and trip.time == leg.begins
  }

  for at, direction in leg.steps {
    invariant trip.land == old trip.land
    invariant (trip.place, trip.time)
      == walked(trip.land, old trip.place, old trip.time, leg.steps[..at])

    sleep_if_dark(edit trip)
    trip.step_for_good(direction)
  }

  if leg.stop is :gather { sleep_if_dark(edit trip) }
}

fn sleep_if_dark(edit trip: Expedition) {
  claim if succeeds { trip.time == daylight_from(old trip.time) }

  if calendar.is_dark(trip.time) { trip.rest() }
}

fn next_leg(trip: Expedition, earlier: [Leg], stop: Stop) -> Leg {
  claim if succeeds and earlier.is_empty() {
    result.starts_from(trip) and result.spares_last_night(trip)
  }

  claim if succeeds { result.stop == stop }

  (start, time, had) = match earlier.last() {
    some(last) => (last.place, last.ends, last.fuel)
    none => (trip.place, trip.time, trip.fuel)
  }

  steps = way_to(trip, earlier, start, stop)
  fuel = fuel_after(had, stop)
  (place, arrival) = end_of_walk(trip.land, start, time, steps) else fail Obstacle.last_night
  begins = if stop is :gather { first_light(arrival) } else { arrival }
  ends = match stop {
    :boil_at(_) | :boil => begins + boiling_minutes
    :gather => begins + gathering_minutes
    :rest if calendar.is_dark(begins) => first_light(begins)
    :rest => begins + resting_minutes
  }

  Leg { stop, steps, place, begins, ends, fuel }
}

fn way_to(trip: Expedition, earlier: [Leg], start: Place, stop: Stop) -> List<Direction> {
  ways = Routes.starting_at(trip, start)
  goal = match stop {
    :boil_at(site) => site.place(trip) else fail Obstacle.no_camp
    :gather => ways.nearest(deadwood_left(trip, earlier)) else fail Obstacle.no_deadwood
    :boil | :rest => start
  }

  route = ways.to(goal) else fail Obstacle.no_way
  route.steps
}

// This includes what she hasn't seen, to which there's never a route.
fn deadwood_left(trip: Expedition, earlier: [Leg]) -> List<Place> {
  trip.land.deadwood.filter(place => {
    trip.has_deadwood(place) and not earlier.any(leg => leg.stop is :gather and leg.place == place)
  })
}

fn fuel_after(fuel: Int, stop: Stop) -> Int {
  match stop {
    :boil_at(_) | :boil => if fuel > 0 { fuel - 1 } else { fail Obstacle.no_fuel }
    :gather => if fuel < pack_size { fuel + 1 } else { fail Obstacle.no_room }
    :rest => fuel
  }
}

fn first_light(time: Minute) -> Minute { calendar.first_light(time) else fail Obstacle.last_night }

// The leg has the place, the times and the fuel that it should, from how things stand in `trip`.
pub spec fn Leg.starts_from(self, trip: Expedition) -> Bool {
  (place, arrival) = walked(trip.land, trip.place, trip.time, @steps)
  bundles = match @stop {
    :boil_at(_) | :boil => -1
    :gather => 1
    :rest => 0
  }

  @place == place
    and @fuel == trip.fuel + bundles
    and @begins == if @stop is :gather { daylight_from(arrival) } else { arrival }
    and @ends
      == if @stop is not :rest {
        @begins + 30
      } else if daylight_from(@begins) == @begins {
        @begins + 60
      } else {
        daylight_from(@begins)
      }
}

// Only a boiling that she begins at once can last until the coach leaves.
pub spec fn Leg.spares_last_night(self, trip: Expedition) -> Bool {
  @ends < calendar.deadline or @ends == trip.time + 30
}
