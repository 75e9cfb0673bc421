import random
import ./land { Pass }

fn land_of(seed: Int) -> Land {
  var rng = random.new(seed)
  generate(edit rng)
}

// Floods the map from the Station, and never enters the kinds of ground in `barred`.
fn reached_without(land: Land, barred: [Ground]) -> Set<Place> {
  var reached = Set.of([land.station]), waiting: List<Place> = [land.station]
  while waiting.pop() is some(place) {
    for next in place.neighbors() {
      if barred.has(land.ground(next)) or reached.has(next) { continue }
      reached.add(next)
      waiting.push(next)
    }
  }

  reached
}

fn expect_fair(land: Land) {
  reached = reached_without(land, [:crag])
  for pass in Pass.all {
    place = land.place_of(pass)
    expect land.ground(place) is :saddle and land.pass_at(place) == pass
    expect reached.has(place) and reached.has(Place { x: place.x, y: place.y - 1 })
  }

  expect land.ground(land.station) is :stream
  expect Set.of(land.deadwood).size == 16
  expect land.deadwood.all(place => reached.has(place) and land.ground(place) is :forest)
}

test "every pass can be crossed, and all the fuel can be reached" (seed: Int) {
  expect_fair(land_of(seed))
}

test "the first 300 ranges are fair" {
  for seed in 0..300 { expect_fair(land_of(seed)) }
}

test "the passes are the only ways over the ridge" (seed: Int) {
  land = land_of(seed)
  for place in reached_without(land, [:crag, :saddle]) { expect place.y > land.crest[place.x] }
}

test "a seed always makes the same range, and another seed a different one" {
  expect land_of(1) == land_of(1) and land_of(1) != land_of(2)
}
