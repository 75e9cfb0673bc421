import ./expedition { moved_to, with_camp }

fn plan_of(trip: Expedition, stops: [Stop]) -> Plan {
  var plan = Plan()
  for stop in stops { plan.add(trip, stop) }
  plan
}

// When each stop begins, and the fuel that it leaves.
fn timetable(trip: Expedition, stops: [Stop]) -> List<Text> {
  plan_of(trip, stops).schedule(trip).legs.map(leg => {
    "{calendar.day_of(leg.begins)} {calendar.clock_text(leg.begins)} {leg.fuel}"
  })
}

fn after_resting(start: Expedition, rests: Int) -> Expedition {
  var trip = copy start
  for _ in 0..rests { trip.rest() }
  trip
}

test "each stop starts where the one before leaves her, and takes other deadwood" {
  trip = Expedition(1)
  stops: List<Stop> = [:gather, :boil_at(:station), :gather]
  expect timetable(trip, stops) == ["1 06:30 5", "1 07:20 4", "1 08:30 5"]
  legs = plan_of(trip, stops).schedule(trip).legs
  expect legs[0].place != legs[2].place and legs[1].place == trip.land.station
}

test "deadwood on the spot is the nearest, even if she has boiled or rested there" {
  trip = moved_to(Expedition(1), Expedition(1).land.deadwood[0])
  expect timetable(trip, [:boil, :rest, :gather]) == ["1 06:00 3", "1 06:30 3", "1 07:30 4"]
}

test "a walk or a gathering waits for dawn, and a boiling or a rest doesn't" {
  dusk = after_resting(Expedition(1), 14)
  beside = dusk.place.toward(:east) else panic("the river runs east")
  expect timetable(with_camp(dusk, beside), [:boil_at(:camp('A'))]) == ["2 06:10 3"]
  expect timetable(moved_to(dusk, dusk.land.deadwood[0]), [:gather]) == ["2 06:00 5"]
  expect timetable(dusk, [:boil_at(:station), :boil, :rest, :boil])
    == ["1 20:00 3", "1 20:30 2", "1 21:00 2", "2 06:00 1"]
}

test "night stops a walk part of the way, but not one that ends at dusk" {
  trip = after_resting(Expedition(1), 13)
  (squares, expected) = each((3, "1 20:00 2"), (4, "2 06:10 2"))
  goal = Place { x: trip.place.x + squares, y: trip.place.y }
  expect timetable(with_camp(trip, goal), [:boil, :boil_at(:camp('A'))])[1] == expected
}

test "a stop that she couldn't make isn't added" {
  trip = Expedition(1)
  expect plan_of(trip, [:boil_at(:camp('A'))]) fails :no_camp
  expect plan_of(trip, [:boil_at(:pass(:raven))]) fails :no_way
  expect plan_of(trip, List.filled(5, Stop.boil)) fails :no_fuel
  expect plan_of(trip, [:gather, :gather]) fails :no_room
  expect plan_of(trip, List.filled(8, Stop.rest)) succeeds
  expect plan_of(trip, List.filled(9, Stop.rest)) fails :plan_full
}

test "she can only plan to fetch the deadwood that she has seen" {
  var tried = 0
  for seed in 0..40 {
    trip = Expedition(seed)
    seen = trip.land.deadwood.count(place => trip.has_seen(place))
    if 2 * seen >= max_stops { continue }  // The plan would be full first.

    var plan = Plan()
    for _ in 0..seen {
      plan.add(trip, :boil)
      plan.add(trip, :gather)
    }

    expect plan.add(trip, :gather) fails :no_deadwood
    tried += 1
  }

  expect tried >= 5
}

test "on the last night she can plan to boil where she is, and nothing else" {
  trip = after_resting(Expedition(1), 74)
  beside = trip.place.toward(:east) else panic("the river runs east")
  expect timetable(trip, [:boil, :boil_at(:station)]) == ["5 20:00 3", "5 20:30 2"]
  stop = each(Stop.rest, Stop.gather, Stop.boil_at(:camp('A')))
  expect plan_of(with_camp(trip, beside), [stop]) fails :last_night
  expect plan_of(moved_to(trip, trip.land.deadwood[0]), [:gather]) fails :last_night
}

test "a stop that has become impossible stays, and nothing can follow it until it's removed" {
  var trip = Expedition(1)
  var plan = plan_of(trip, [:rest, :gather, :boil])
  for direction in plan.schedule(trip).legs[1].steps { trip.step_for_good(direction) }
  trip.gather()
  expect plan.schedule(trip) is Schedule { legs: [_], obstacle: some(:no_room) }
  expect plan.add(trip, :rest) fails :blocked
  expect plan.stops.size == 3
  plan.remove_last()
  plan.remove_last()
  expect plan.add(trip, :rest) succeeds
}
