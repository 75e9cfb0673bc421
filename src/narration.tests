import ./player { map_message, screen_after }

test "camps are lettered in the order that she made them" {
  var trip = Expedition(1)
  _ = trip.boil()
  for direction in [grid.Direction.east, :east, :west] {
    trip.step_for_good(direction)
    _ = trip.boil()
  }

  names = trip.readings.map(entry => place_name(trip, entry.place))
  expect names == ["Station", "Camp A", "Camp B", "Camp A"]
  expect place_name(trip, trip.land.place_of(:wind)) == "Wind Gap"
}

test "a boiling says what it has taught her" {
  var trip = Expedition(1)
  at_station = trip.boil()
  expect boiling(trip, at_station)
    .starts_with("The water boils at 96.22 °C ±0.02, which reads as 1134 m.")
  expect boiling(trip, at_station)
    .ends_with("1208 m, so in this weather the kettle reads 74 m too low.")
  trip.step_for_good(:east)
  first = trip.boil()
  expect boiling(trip, first).contains("Boil at Camp A again")
  for _ in 0..5 { trip.rest() }
  expect surroundings(trip) == "Camp A: you last boiled here 5 h 30 min ago."
  second = trip.boil()
  expect first.raw_height() == 996 and second.raw_height() == 972
  expect boiling(trip, second).contains("That's 24 m lower than 5 h 30 min ago.")
}

test "a boiling at the Station says which way the kettle is off" {
  expect map_message(screen_after(6, "b"))
    == "The water boils at 96.20 °C ±0.02, which reads as 1140 m. The Station stands at 1073 m, so in this weather the kettle reads 67 m too high."
}

test "a second boiling within the hour says how it differs, and only checks the thermometer" {
  (seed, keys, change) = each(
    (8, "lbb", "That's 3 m higher than 30 min ago."),
    (1, "hbb", "That's the same as 30 min ago."),
  )

  expect map_message(screen_after(seed, keys))
    .ends_with("{change} The weather holds within the hour, so this only checks the thermometer.")
}
