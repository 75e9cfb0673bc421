// Makes up a range: a ridge with five passes, a valley down each side of every pass, spurs between
// the valleys, and a river along the south.
import graph
import random { Rng }
import ./grid { Place, Row, columns, place_at, places, rows, square_count }
import ./land { Ground, Land, pass_count, runs_west_to_east }

const deadwood_count = 16
const grove_count = 22

// Trees grow at least this many rows from the crest, and closer than `scree_line` nothing does.
const tree_line = 4
const scree_line = 3

// The steps from the crest to the north and to the south.
const sides = [-1, 1]

pub fn generate(edit rng: Rng) -> Land {
  claim runs_west_to_east(result.passes)

  crest = wander(edit rng, 6, 8)
  river = wander(edit rng, rows - 3, rows - 1)
  var passes = [Place { x: 0, y: 0 }; pass_count]
  for number in 0..pass_count {
    invariant runs_west_to_east(passes[..number])
    invariant every at in 0..number { passes[at].x < 1 + number * (columns - 5) / (pass_count - 1) }

    x = 2 + number * (columns - 5) / (pass_count - 1) + rng.between(-1, 1)
    passes[number] = Place { x, y: crest[x] }
  }

  station_x = rng.between(4, columns - 5)
  station = Place { x: station_x, y: river[station_x] }
  var land = Land { grounds: [:meadow; square_count], crest, passes, station, deadwood: [] }
  plant_groves(edit land, edit rng)
  raise_ridge(edit land)
  raise_spurs(edit land, edit rng)
  cut_river(edit land, river)
  for pass in passes {
    land.grounds[pass.index()] = :saddle
    for side in sides { cut_valley(edit land, edit rng, pass, side, river) }
  }

  fill_pockets(edit land)
  forests = places.filter(place => land.ground(place) is :forest)
  land.deadwood = rng.sample(forests, deadwood_count)
  land
}

// A line across the map that moves by at most one row at a time.
fn wander(edit rng: Rng, top: Row, bottom: Row) -> [Row; columns] {
  var y = rng.between(top, bottom)
  var line: [Row; columns] = [top; columns]
  for x in 0..columns {
    if rng.chance(0.45) { y = (y + rng.between(-1, 1)).clamp(top, bottom) }
    line[x] = y
  }

  line
}

// Whatever runs off the map is left out.
fn paint(edit land: Land, x: Int, y: Int, ground: Ground) {
  if place_at(x, y) is some(place) { land.grounds[place.index()] = ground }
}

fn plant_groves(edit land: Land, edit rng: Rng) {
  lowlands = places.filter(place => land.rows_from_crest(place) >= tree_line)
  for center in rng.sample(lowlands, grove_count) {
    radius = rng.between(1, 2)
    for place in lowlands {
      if place.is_within(radius, center) and rng.chance(0.75) {
        land.grounds[place.index()] = :forest
      }
    }
  }
}

fn raise_ridge(edit land: Land) {
  for place in places {
    distance = land.rows_from_crest(place)
    if distance < scree_line {
      land.grounds[place.index()] = if distance <= 1 { :crag } else { :scree }
    }
  }
}

// A short spur leaves a high way from one valley to the next, and a long one forces her down.
fn raise_spurs(edit land: Land, edit rng: Rng) {
  for number in 1..pass_count {
    middle = (land.passes[number - 1].x + land.passes[number].x) / 2
    for side in sides {
      length = rng.between(3, 7)
      var x = middle
      for step in 1..=length {
        y = land.crest[middle] + side * step
        width = min(3, (length - step) / 2 + 1)
        for offset in 0..width { paint(edit land, x + offset - (width - 1) / 2, y, :crag) }
        if rng.chance(0.4) { x += rng.between(-1, 1) }
      }
    }
  }
}

fn cut_river(edit land: Land, river: [Row; columns]) {
  for x, y in river {
    paint(edit land, x, y, :stream)
    if x > 0 { paint(edit land, x, river[x - 1], :stream) }
  }
}

// Opens a way from a pass to the river or the northern edge, through whatever is there. It bends
// only below the scree, so it never breaches the crest, and only on every other row, so its stream
// stays one square wide.
fn cut_valley(edit land: Land, edit rng: Rng, pass: Place, side: Int, river: [Row; columns]) {
  var x = pass.x, y = pass.y + side
  while y >= 0 and y < river[x] {
    distance = (y - pass.y).abs()
    paint(edit land, x, y, if distance < scree_line { :scree } else { :stream })
    if distance > scree_line and distance % 2 == 0 and y < river[x] - 2 {
      x = (x + rng.between(-1, 1)).clamp(0, columns - 1)
      paint(edit land, x, y, :stream)
    }

    y += side
  }
}

// Turns any ground that she couldn't reach into crags, so that no fuel is out of reach.
fn fill_pockets(edit land: Land) {
  reached = graph.reachable([land.station.index()], index => {
    open = places[index].neighbors().filter(place => land.ground(place) is not :crag)
    open.map(place => place.index())
  })

  for place in places {
    if not reached.has(place.index()) { land.grounds[place.index()] = :crag }
  }
}
