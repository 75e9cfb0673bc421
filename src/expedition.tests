fn at(place: Place) -> Expedition { moved_to(Expedition(1), place) }

// Puts her somewhere else, in no time.
pub fn moved_to(trip: Expedition, place: Place) -> Expedition { Expedition { ..trip, place } }

// Gives her one more camp, in no time and for no fuel.
pub fn with_camp(trip: Expedition, place: Place) -> Expedition {
  var camping = moved_to(trip, place)
  _ = camping.boil()
  Expedition { ..trip, readings: camping.readings }
}

// With nothing left to see, no route can change.
pub fn with_all_seen(trip: Expedition) -> Expedition {
  Expedition { ..trip, seen: [true; square_count] }
}

pub fn without_trail(trip: Expedition) -> Expedition { Expedition { ..trip, trail: [] } }

// Compares all that can change in a survey. Generators can't be compared, but what they draw can.
pub fn is_same_survey(one: Expedition, other: Expedition) -> Bool {
  var slips = copy one.slips, other_slips = copy other.slips
  (one.seed, one.place, one.time, one.fuel, one.staked)
      == (other.seed, other.place, other.time, other.fuel, other.staked)
    and (one.readings, one.gathered, one.seen) == (other.readings, other.gathered, other.seen)
    and one.trail == other.trail
    and slips.below(1_000_000_000) == other_slips.below(1_000_000_000)
}

// The same survey with other true heights and pressures, under which `readings` come out the same.
// A place that's 9 m higher boils alike under 1 hPa more, so the places and hours that readings
// link are shifted together. The Station stays where it is. No two passes end up level, so there's
// still a verdict, but they may be closer than in a real range.
pub fn twin_of(trip: Expedition, readings: [Reading], edit rng: Rng) -> Expedition {
  var groups = List.filled_by(square_count + calendar.hour_count, at => at)
  for entry in readings {
    (one, other) = (groups[entry.place.index()], groups[square_count + entry.hour()])
    groups = groups.map(group => if group == other { one } else { group })
  }

  loop {
    var shifts = groups.map(_ => rng.between(-15, 15))
    shifts[groups[trip.land.station.index()]] = 0
    var relief = copy trip.relief, weather = copy trip.weather
    for at in 0..square_count { relief.heights[at] += 9 * shifts[groups[at]] }
    for hour in 0..calendar.hour_count {
      weather.pressures[hour] += 10 * shifts[groups[square_count + hour]]
    }

    if Set.of(trip.land.passes.map(place => relief.height(place))).size == pass_count {
      return Expedition { ..trip, relief, weather }
    }
  }
}

// Whether both the true heights and the weather differ, as a twin's have to.
pub fn is_other_range(one: Expedition, other: Expedition) -> Bool {
  one.relief != other.relief and one.weather != other.weather
}

// The same survey, but all the ground that she hasn't seen is `ground`. If that's forest, it's full
// of deadwood. The passes that she hasn't seen are moved to other unseen squares.
pub fn with_unseen(trip: Expedition, ground: Ground) -> Expedition {
  unseen = grid.places.filter(place => not trip.has_seen(place))
  var land = copy trip.land
  for place in unseen { land.grounds[place.index()] = ground }
  land.deadwood.retain(place => trip.has_seen(place))
  if ground is :forest { land.deadwood.extend(unseen) }
  for at, place in trip.land.passes {
    if not trip.has_seen(place) { land.passes[at] = unseen[unseen.size - 1 - at] }
  }

  Expedition { ..trip, land }
}

// `trip` under the weather that `real` has had so far, and this sky and pressure in every later
// hour.
pub fn with_future(
  trip: Expedition,
  real: Expedition,
  sky: Sky,
  pressure: thermometer.Pressure,
) -> Expedition {
  var weather = copy real.weather
  for hour in real.time / 60 + 1..calendar.hour_count {
    weather.skies[hour] = sky
    weather.pressures[hour] = pressure
  }

  Expedition { ..trip, weather }
}

// What the levellers would find.
pub fn truth_of(trip: Expedition) -> Verdict {
  Expedition { ..trip, staked: :raven }.verdict() else panic("she has staked")
}

test "she sets out from the Station at dawn, and has seen only what's near it" {
  trip = Expedition(1)
  expect trip.place == trip.land.station and trip.time == 6 * 60 and trip.fuel == 4
  expect trip.has_seen(trip.place) and trip.land.passes.all(pass => not trip.has_seen(pass))
}

test "a step takes as long as its ground, and crags and the map's edge stop her" {
  pass = Expedition(1).land.passes[0]
  var trip = at(pass)
  expect trip.step_for_good(:east) fails :too_steep
  trip.step_for_good(:north)
  expect trip.place == Place { x: pass.x, y: pass.y - 1 } and trip.time == 6 * 60 + 30
  expect trip.has_seen(pass)

  trip.place = Place { x: 0, y: 17 }
  expect trip.step_for_good(each(Direction.west, Direction.south)) fails :off_the_map
}

test "a step that's taken back leaves the survey as it was, with the same ground unseen" {
  start = Expedition(1)
  var trip = copy start
  direction = each(Direction.all)
  trip.step_undoably(direction)
  expect trip.place != start.place and trip.time > start.time

  // To the south, she could already see to the edge of the map.
  expect (trip.seen == start.seen) == (direction is :south)
  trip.take_back()
  expect is_same_survey(trip, start)
  expect trip.take_back() fails :no_step
}

test "a step stays once it has reached the next hour, even under the same sky" {
  var trip = Expedition { ..Expedition(1), time: 6 * 60 + 49 }
  trip.weather.skies[7] = trip.sky()
  trip.step_undoably(:east)
  trip.take_back()
  expect trip.time == 6 * 60 + 49

  trip.time += 1
  trip.step_undoably(:east)
  expect trip.take_back() fails :hour_turned
  expect trip.time == 7 * 60
}

test "no step can be taken back after a walk, a boiling, a gathering or a rest" {
  var trip = Expedition(1)
  trip.step_undoably(:east)
  trip.land.deadwood.push(trip.place)
  match each("walk", "boil", "gather", "rest") {
    "walk" => trip.step_for_good(:east)
    "boil" => _ = trip.boil()
    "gather" => trip.gather()
    else => trip.rest()
  }

  expect trip.take_back() fails :no_step
}

test "deadwood gives one bundle, once, if there's room for it" {
  woods = Expedition(1).land.deadwood
  var trip = Expedition(1)
  expect trip.gather() fails :no_deadwood
  trip.place = woods[0]
  trip.gather()
  expect trip.fuel == 5 and trip.time == 6 * 60 + 30
  expect trip.gather() fails :no_deadwood
  trip.place = woods[1]
  expect trip.gather() fails :pack_full
  expect trip.has_deadwood(woods[1])
}

test "she can't walk or gather after dusk, and sleeps until dawn" {
  var trip = at(Expedition(1).land.deadwood[0])
  for _ in 0..14 { trip.rest() }
  expect trip.time == 20 * 60
  expect trip.step_for_good(:north) fails :too_dark
  expect trip.gather() fails :too_dark
  trip.rest()
  expect trip.time == 30 * 60
}

test "the survey ends at dawn after the fifth day" {
  var trip = Expedition(1)
  for _ in 0..5 * 15 { trip.rest() }
  expect trip.is_over() and trip.time == 126 * 60
  expect trip.rest() fails :too_late
  expect trip.step_for_good(:east) fails :too_late
}

test "she sees further under a better sky, and further still from a pass" {
  (sky, reach) =
    each((Sky.clear, 5), (Sky.fair, 4), (Sky.overcast, 4), (Sky.rain, 3), (Sky.storm, 2))
  (ground, extra) = each((Ground.meadow, 0), (Ground.saddle, 3))
  var trip = Expedition { ..at(Place { x: 10, y: 10 }), seen: [false; square_count] }
  trip.land.grounds = [ground; square_count]
  trip.weather.skies[7] = sky
  trip.rest()
  expect trip.has_seen(Place { x: 10 + reach + extra, y: 10 })
  expect not trip.has_seen(Place { x: 11 + reach + extra, y: 10 })
  expect trip.boil().sky == sky
}

test "a boiling burns one bundle and adds one reading, until the fuel runs out" {
  var trip = Expedition(1)
  for count in 1..=4 {
    entry = trip.boil()
    expect trip.fuel == 4 - count and trip.readings.size == count and trip.readings.last() == entry
    expect entry.place == trip.land.station and entry.time == 6 * 60 + 30 * (count - 1)
  }

  expect trip.boil() fails :no_fuel
}

test "falling pressure makes the same camp read higher" {
  var trip = Expedition(1)
  trip.weather.pressures[6] = 10_130
  trip.weather.pressures[7] = 10_030
  calm = trip.boil()
  trip.rest()
  stormy = trip.boil()
  height = trip.relief.height(trip.place)
  expect (calm.raw_height() - height).abs() <= 6 and (stormy.raw_height() - height - 90).abs() <= 6
}

test "she can boil in the dark, up to the last minute" {
  var trip = Expedition { ..Expedition(1), time: deadline - 1 }
  _ = trip.boil()
  expect trip.boil() fails :too_late
}

test "just one pass wins, and the others are told their extra climb" (seed: Int) {
  start = Expedition(seed)
  heights = start.land.passes.map(place => start.relief.height(place))
  var wins = 0
  for pass in Pass.all {
    var trip = copy start
    trip.stake(pass)
    verdict = trip.verdict() else panic("she has staked")
    expect heights[Int(pass)] - verdict.extra_climb == heights.min()
    if verdict.is_right() { wins += 1 }
  }

  expect wins == 1
}

test "there's no verdict before she stakes, and nothing to do after" {
  var trip = Expedition(1)
  expect trip.verdict() is none
  trip.stake(:ibex)
  expect trip.stake(:wind) fails :already_staked
  expect trip.boil() fails :already_staked
  expect trip.step_for_good(:east) fails :already_staked
  expect trip.take_back() fails :already_staked
  expect trip.verdict()?.staked == :ibex
}
