// What can be seen from a place.
import ./grid { Place, places }
import ./land { Land }

// The skyline shows over anything, but lower ground is hidden by the crags in front of it.
pub fn visible_from(land: Land, eye: Place, radius: Int) -> List<Place> {
  places.filter(place => {
    if not place.is_within(radius, eye) { return false }
    land.ground(place) is :crag | :saddle or is_clear_between(land, eye, place)
  })
}

fn is_clear_between(land: Land, from: Place, to: Place) -> Bool {
  steps = max((to.x - from.x).abs(), (to.y - from.y).abs())
  for step in 1..steps {
    place = Place { x: part_way(from.x, to.x, step, steps), y: part_way(from.y, to.y, step, steps) }
    if land.ground(place) is :crag { return false }
  }

  true
}

fn part_way(from: Int, to: Int, step: Int, steps: Int) -> Int {
  from + (2 * (to - from) * step + steps).floor_div(2 * steps)
}

test "a wall of crags hides the ground behind it, and not the skyline" {
  eye = Place { x: 5, y: 10 }
  var land = Land {
    grounds: [:meadow; grid.square_count],
    crest: [0; grid.columns],
    passes: [eye; 5],
    station: eye,
    deadwood: [],
  }

  for place in places.filter(place => place.y == 8 or place.y == 6) {
    land.grounds[place.index()] = :crag
  }

  seen = visible_from(land, eye, 4)
  expect seen.has(eye) and seen.has(Place { x: 9, y: 10 }) and not seen.has(Place { x: 10, y: 10 })
  expect seen.has(Place { x: 5, y: 6 }) and not seen.any(place => place.y == 7)

  pass = Place { x: 5, y: 7 }
  land.grounds[pass.index()] = :saddle
  expect visible_from(land, eye, 4).has(pass)
}
