// Makes up a range: a ridge with five passes, a valley down each side of every pass, spurs between
// the valleys, and a river along the south.
import graph
import random { Rng }
import ./grid { Column, Index, Place, Row, columns, place_at, places, rows, square_count }
import ./land { Ground, Land, pass_count, runs_west_to_east }
import ./walks { can_walk, has_no_new_crag, is_enclosed, is_step }

const deadwood_count = 16
const grove_count = 22

// Trees grow at least this many rows from the crest, and closer than `scree_line` nothing does.
const tree_line = 4
const scree_line = 3

// The steps from the crest to the north and to the south.
const sides = [-1, 1]

pub fn generate(edit rng: Rng) -> Land {
  claim runs_west_to_east(result.passes)
  claim every pass in result.passes { can_walk(result.grounds, result.station, pass) }

  crest = wander(edit rng, 6, 8)
  river = wander(edit rng, rows - 3, rows - 1)
  var passes = [Place { x: 0, y: 0 }; pass_count]
  for number in 0..pass_count {
    invariant runs_west_to_east(passes[..number])
    invariant every at in 0..number { passes[at].x < 1 + number * (columns - 5) / (pass_count - 1) }

    x = 2 + number * (columns - 5) / (pass_count - 1) + rng.between(-1, 1)
    passes[number] = Place { x, y: crest[x] }
  }

  station_x = rng.between(4, columns - 5)
  station = Place { x: station_x, y: river[station_x] }
  var land = Land { grounds: [:meadow; square_count], crest, passes, station, deadwood: [] }
  plant_groves(edit land, edit rng)
  raise_ridge(edit land)
  raise_spurs(edit land, edit rng)
  cut_river(edit land, river)
  prove every x in 0..columns { can_walk(land.grounds, station, Place { x, y: river[x] }) } by {
    along_river(land.grounds, river, station_x, x)
  }

  for number, pass in passes {
    invariant every x in 0..columns { can_walk(land.grounds, station, Place { x, y: river[x] }) }
    invariant every done in 0..number { can_walk(land.grounds, station, passes[done]) }

    spec before = land.grounds
    land.grounds[pass.index()] = :saddle
    for at, side in sides {
      invariant if at == 2 {
        any x in 0..columns { can_walk(land.grounds, Place { x, y: river[x] }, pass) }
      }

      cut_valley(edit land, edit rng, pass, side, river)
    }

    // The earlier ways are still open, and this pass is reached by the river and its own valley.
    proof walks.stays_open(before, land.grounds)
    prove every x in 0..columns {
      if can_walk(land.grounds, Place { x, y: river[x] }, pass) {
        can_walk(land.grounds, station, pass)
      }
    } by {
      walks.join(land.grounds, station, Place { x, y: river[x] }, pass)
    }
  }

  fill_pockets(edit land)
  forests = places.filter(place => land.ground(place) is :forest)
  land.deadwood = rng.sample(forests, deadwood_count)
  land
}

// A line across the map that moves by at most one row at a time.
fn wander(edit rng: Rng, top: Row, bottom: Row) -> [Row; columns] {
  require top <= bottom
  claim every y in result { top <= y <= bottom }
  claim every x in 1..columns { (result[x] - result[x - 1]).abs() <= 1 }

  var y = rng.between(top, bottom)
  var line: [Row; columns] = [top; columns]
  for x in 0..columns {
    invariant top <= y <= bottom and (x == 0 or line[x - 1] == y)
    invariant every done in 1..x { (line[done] - line[done - 1]).abs() <= 1 }

    if rng.chance(0.45) { y = (y + rng.between(-1, 1)).clamp(top, bottom) }
    line[x] = y
  }

  line
}

// Whatever runs off the map is left out.
fn paint(edit land: Land, x: Int, y: Int, ground: Ground) {
  if place_at(x, y) is some(place) { land.grounds[place.index()] = ground }
}

fn plant_groves(edit land: Land, edit rng: Rng) {
  lowlands = places.filter(place => land.rows_from_crest(place) >= tree_line)
  for center in rng.sample(lowlands, grove_count) {
    radius = rng.between(1, 2)
    for place in lowlands {
      if place.is_within(radius, center) and rng.chance(0.75) {
        land.grounds[place.index()] = :forest
      }
    }
  }
}

fn raise_ridge(edit land: Land) {
  for place in places {
    distance = land.rows_from_crest(place)
    if distance < scree_line {
      land.grounds[place.index()] = if distance <= 1 { :crag } else { :scree }
    }
  }
}

// A short spur leaves a high way from one valley to the next, and a long one forces her down.
fn raise_spurs(edit land: Land, edit rng: Rng) {
  for number in 1..pass_count {
    middle = (land.passes[number - 1].x + land.passes[number].x) / 2
    for side in sides {
      length = rng.between(3, 7)
      var x = middle
      for step in 1..=length {
        y = land.crest[middle] + side * step
        width = min(3, (length - step) / 2 + 1)
        for offset in 0..width { paint(edit land, x + offset - (width - 1) / 2, y, :crag) }
        if rng.chance(0.4) { x += rng.between(-1, 1) }
      }
    }
  }
}

// The river has a square in this column, and another where it bends from the column before.
spec fn is_river_open(grounds: [Ground; square_count], river: [Row; columns], x: Column) -> Bool {
  grounds[Place { x, y: river[x] }.index()] is not :crag
    and (x == 0 or grounds[Place { x, y: river[x - 1] }.index()] is not :crag)
}

// She can follow the river from any column to any other, a column at a time.
proof fn along_river(
  grounds: [Ground; square_count],
  river: [Row; columns],
  from: Column,
  to: Column,
) {
  require every x in 0..columns { is_river_open(grounds, river, x) }
  require every x in 1..columns { (river[x] - river[x - 1]).abs() <= 1 }
  claim can_walk(grounds, Place { x: from, y: river[from] }, Place { x: to, y: river[to] })
  decreases (from - to).abs()

  if from != to {
    x = if from < to { from + 1 } else { from - 1 }
    bend = Place { x: max(from, x), y: river[min(from, x)] }
    along_river(grounds, river, x, to)
    walks.step_first(grounds, bend, Place { x, y: river[x] }, Place { x: to, y: river[to] })
  }
}

fn cut_river(edit land: Land, river: [Row; columns]) {
  claim every x in 0..columns { is_river_open(land.grounds, river, x) }

  for x, y in river {
    paint(edit land, x, y, :stream)
    if x > 0 { paint(edit land, x, river[x - 1], :stream) }
  }
}

// Opens a way from a pass to the river or the northern edge, through whatever is there. It bends
// only below the scree, so it never breaches the crest, and only on every other row, so its stream
// stays one square wide.
fn cut_valley(edit land: Land, edit rng: Rng, pass: Place, side: Int, river: [Row; columns]) {
  proved require land.ground(pass) is not :crag and pass.y < rows - 3
  proved require every y in river { y >= rows - 3 }
  claim has_no_new_crag(old land.grounds, land.grounds)

  // The southern valley joins the river to the pass.
  claim if side == 1 {
    any x in 0..columns { can_walk(land.grounds, Place { x, y: river[x] }, pass) }
  }

  var x = pass.x, y = pass.y + side
  while y >= 0 and y < river[x] {
    invariant if side == 1 {
      0 <= y <= river[x] and can_walk(land.grounds, Place { x, y }, pass)
    }

    distance = (y - pass.y).abs()
    paint(edit land, x, y, if distance < scree_line { :scree } else { :stream })
    if distance > scree_line and distance % 2 == 0 and y < river[x] - 2 {
      x = (x + rng.between(-1, 1)).clamp(0, columns - 1)
      paint(edit land, x, y, :stream)
    }

    y += side
  }
}

// Turns any ground that she couldn't reach into crags, so that no fuel is out of reach.
fn fill_pockets(edit land: Land) {
  claim every goal: Place {
    if can_walk(old land.grounds, land.station, goal) { can_walk(land.grounds, land.station, goal) }
  }

  reached = graph.reachable([land.station.index()], index => steps_from(land, index))

  spec inside = SpecSet.of(reached.keys())
  prove is_enclosed(land.grounds, inside) by {
    prove every from: Place {
      every to: Place {
        if reached.has(from.index()) and is_step(land.grounds, from, to) { reached.has(to.index()) }
      }
    }
  }

  for place in places {
    invariant every at in 0..square_count {
      if reached.has(at) { land.grounds[at] == (old land.grounds)[at] }
    }

    if not reached.has(place.index()) { land.grounds[place.index()] = :crag }
  }

  prove every goal: Place {
    if can_walk(old land.grounds, land.station, goal) { can_walk(land.grounds, land.station, goal) }
  } by {
    walks.stays_open_inside(old land.grounds, land.grounds, inside, land.station, goal)
  }
}

fn steps_from(land: Land, index: Index) -> List<Index> {
  claim every from: Place {
    every to: Place {
      if from.index() == index and is_step(land.grounds, from, to) { result.has(to.index()) }
    }
  }

  prove places[index].index() == index
  open = places[index].neighbors().filter(place => land.ground(place) is not :crag)
  open.map(place => place.index())
}
