// The squares of the map. North is at the top.

pub const columns = 28
pub const rows = 18
pub const square_count = columns * rows

pub type Column = Int where 0 <= it < columns
pub type Row = Int where 0 <= it < rows
pub type Index = Int where 0 <= it < square_count

pub data Place { x: Column, y: Row }

pub table Direction | dx: Int | dy: Int {
  north             | 0       | -1
  east              | 1       | 0
  south             | 0       | 1
  west              | -1      | 0
}

pub const places: List<Place> =
  List.filled_by(square_count, index => { Place { x: index % columns, y: index / columns } })

// Returns none for a square that's off the map.
pub fn place_at(x: Int, y: Int) -> Place? { Place { x: try Column.of(x), y: try Row.of(y) } }

// Where this place comes in `places`, and in any array that covers the map.
pub fn Place.index(self) -> Index {
  // No two places share an index, so none is given another's height.
  claim result % columns == @x and result / columns == @y

  @y * columns + @x
}

pub fn Place.toward(self, direction: Direction) -> Place? {
  place_at(@x + direction.dx, @y + direction.dy)
}

pub fn Place.neighbors(self) -> List<Place> {
  claim every other: Place {
    result.has(other) == ((@x - other.x).abs() + (@y - other.y).abs() == 1)
  }

  Direction.all.filter_map(way => @toward(way))
}

pub fn Place.is_within(self, radius: Int, center: Place) -> Bool {
  (@x - center.x).pow(2) + (@y - center.y).pow(2) <= radius * (radius + 1)
}

test "a place is found at its index" (place: Place) { expect places[place.index()] == place }

expect Place { x: 0, y: 0 }.neighbors() == [Place { x: 1, y: 0 }, Place { x: 0, y: 1 }]
