// The mountain range as the eye sees it. Its heights are in relief.stet, and nothing here depends
// on them.
import ./grid { Place, Row, columns, square_count }

// `minutes` is how long it takes to walk into a square.
pub table Ground | title: Str    | minutes: Int? {
  stream         | "Stream bank" | 10
  meadow         | "Meadow"      | 15
  forest         | "Forest"      | 20
  scree          | "Scree"       | 30
  saddle         | "Pass"        | 30
  crag           | "Crags"       | none
}

// These run from west to east.
pub table Pass | title: Str {
  raven        | "Raven Col"
  wind         | "Wind Gap"
  ibex         | "Ibex Pass"
  monk         | "Monk's Way"
  notch        | "The Notch"
}

pub const pass_count = Pass.all.size

// `crest` has the row of the main ridge in each column. Each place in `deadwood` has one bundle.
pub data Land {
  grounds: [Ground; square_count],
  crest: [Row; columns],
  passes: [Place; pass_count],
  station: Place,
  deadwood: List<Place>,
}

pub spec fn runs_west_to_east(passes: [Place]) -> Bool {
  every east in 0..passes.size {
    every west in 0..east { passes[west].x < passes[east].x }
  }
}

pub fn Land.ground(self, place: Place) -> Ground { @grounds[place.index()] }

pub fn Land.place_of(self, pass: Pass) -> Place { @passes[Int(pass)] }

pub fn Land.pass_at(self, place: Place) -> Pass? {
  Pass.all.first_where(pass => @place_of(pass) == place)
}

pub fn Land.rows_from_crest(self, place: Place) -> Int { (place.y - @crest[place.x]).abs() }
