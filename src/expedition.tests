fn at(place: Place) -> Expedition { Expedition { ..Expedition(1), place } }

test "she sets out from the Station at dawn, and has seen only what's near it" {
  trip = Expedition(1)
  expect trip.place == trip.land.station and trip.time == 6 * 60 and trip.fuel == 4
  expect trip.has_seen(trip.place) and trip.land.passes.all(pass => not trip.has_seen(pass))
}

test "a step takes as long as its ground, and crags and the map's edge stop her" {
  pass = Expedition(1).land.passes[0]
  var trip = at(pass)
  expect trip.walk(:east) fails :too_steep
  trip.walk(:north)
  expect trip.place == Place { x: pass.x, y: pass.y - 1 } and trip.time == 6 * 60 + 30
  expect trip.has_seen(pass)

  trip.place = Place { x: 0, y: 17 }
  expect trip.walk(each(Direction.west, Direction.south)) fails :off_the_map
}

test "deadwood gives one bundle, once, if there's room for it" {
  woods = Expedition(1).land.deadwood
  var trip = Expedition(1)
  expect trip.gather() fails :no_deadwood
  trip.place = woods[0]
  trip.gather()
  expect trip.fuel == 5 and trip.time == 6 * 60 + 30
  expect trip.gather() fails :no_deadwood
  trip.place = woods[1]
  expect trip.gather() fails :pack_full
  expect trip.has_deadwood(woods[1])
}

test "she can't walk or gather after dusk, and sleeps until dawn" {
  var trip = at(Expedition(1).land.deadwood[0])
  for _ in 0..14 { trip.rest() }
  expect trip.time == 20 * 60
  expect trip.walk(:north) fails :too_dark
  expect trip.gather() fails :too_dark
  trip.rest()
  expect trip.time == 30 * 60
}

test "the survey ends at dawn after the fifth day" {
  var trip = Expedition(1)
  for _ in 0..5 * 15 { trip.rest() }
  expect trip.is_over() and trip.time == 126 * 60
  expect trip.rest() fails :too_late
  expect trip.walk(:east) fails :too_late
}
