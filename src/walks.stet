// What it means that she can walk from one place to another. Only proofs use this.
import ./grid { Index, Place, square_count }
import ./land { Ground }

pub spec fn is_step(grounds: [Ground; square_count], from: Place, to: Place) -> Bool {
  (from.x - to.x).abs() + (from.y - to.y).abs() == 1 and grounds[to.index()] is not :crag
}

// No step leads out of this set of squares.
pub spec fn is_enclosed(grounds: [Ground; square_count], region: SpecSet<Index>) -> Bool {
  every from: Place {
    every to: Place {
      if region.has(from.index()) and is_step(grounds, from, to) { region.has(to.index()) }
    }
  }
}

// No enclosed region has `from` without `to`. The squares that she can reach are such a region, so
// `to` is one of them.
pub spec fn can_walk(grounds: [Ground; square_count], from: Place, to: Place) -> Bool {
  opaque
  every region: SpecSet<Index> {
    if is_enclosed(grounds, region) and region.has(from.index()) { region.has(to.index()) }
  }
}

pub spec fn has_no_new_crag(before: [Ground; square_count], after: [Ground; square_count]) -> Bool {
  every at in 0..square_count {
    if after[at] is :crag { before[at] is :crag }
  }
}

pub proof fn step_first(grounds: [Ground; square_count], from: Place, by_way: Place, to: Place) {
  require from == by_way or is_step(grounds, from, by_way)
  require by_way == to or can_walk(grounds, by_way, to)
  claim can_walk(grounds, from, to)
}

pub proof fn join(grounds: [Ground; square_count], from: Place, by_way: Place, to: Place) {
  require can_walk(grounds, from, by_way), can_walk(grounds, by_way, to)
  claim can_walk(grounds, from, to)
}

pub proof fn stays_open(before: [Ground; square_count], after: [Ground; square_count]) {
  require has_no_new_crag(before, after)
  claim every from: Place {
    every to: Place {
      if can_walk(before, from, to) { can_walk(after, from, to) }
    }
  }
}

// Raising crags outside an enclosed region blocks no walk that starts inside it.
pub proof fn stays_open_inside(
  before: [Ground; square_count],
  after: [Ground; square_count],
  inside: SpecSet<Index>,
  from: Place,
  to: Place,
) {
  require is_enclosed(before, inside), inside.has(from.index()), can_walk(before, from, to)
  require every place: Place {
    if inside.has(place.index()) { after[place.index()] == before[place.index()] }
  }

  claim can_walk(after, from, to)

  prove every region: SpecSet<Index> {
    if is_enclosed(after, region) and region.has(from.index()) { region.has(to.index()) }
  } by {
    both = region.intersection(inside)
    prove is_enclosed(before, both)
    prove both.has(from.index())
    prove both.has(to.index())
  }
}
