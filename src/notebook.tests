import ./thermometer { Temperature }
import ./weather { Sky }

const station = Place { x: 0, y: 0 }
const camp = Place { x: 1, y: 0 }
const west = Place { x: 2, y: 0 }
const east = Place { x: 3, y: 0 }
const benchmark = Benchmark { place: station, height: 900 }

// Each entry is a place, an hour and the height that the thermometer showed.
fn notebook_of(entries: [(Place, Hour, Int)]) -> Notebook {
  readings = entries.map(((place, hour, raw)) => {
    Reading { place, time: hour * 60, temperature: 10_000 - raw / 3, sky: :fair }
  })

  Notebook(readings, benchmark)
}

fn is_near(estimate: Estimate?, metres: Int, tolerance: Int) -> Bool {
  estimate is some(found) and (found.metres - metres).abs() <= tolerance
}

fn doubt_of(estimate: Estimate?) -> Int { estimate?.doubt else panic("she didn't boil there") }

test "a place where she never boiled has no height" {
  notebook = notebook_of([(west, 8, 2400)])
  expect notebook.height(east) is none and notebook.rise(west, east) is none
  expect notebook_of([]).height(station) is none
}

test "with no tie, nothing is corrected" {
  notebook = notebook_of([(west, 8, 2400), (east, 14, 2430)])
  expect notebook.drift_measure_count() == 0 and notebook.drift(11).metres == 0
  expect notebook.height(west)?.metres == 2400 and notebook.rise(west, east)?.metres == 30
}

test "a reading at the Station measures the drift outright" {
  notebook = notebook_of([(station, 6, 960), (camp, 6, 1260)])
  expect notebook.height(station) == Estimate { metres: 900, doubt: 0 }
  expect is_near(notebook.drift(6), 60, 1) and is_near(notebook.height(camp), 1200, 1)
}

test "returning to a camp shows that the pass which read higher is the lower" {
  // A storm adds 9 m an hour. The west pass is at 2400 m, and the east one at 2376 m.
  outward: List<(Place, Hour, Int)> = [(camp, 6, 1500), (west, 8, 2418), (east, 14, 2448)]
  before = notebook_of(outward)
  after = notebook_of(outward + [(camp, 16, 1590)])
  expect before.rise(west, east)?.metres == 30
  expect is_near(after.rise(west, east), -24, 3)
  expect doubt_of(after.rise(west, east)) * 4 < doubt_of(before.rise(west, east))
}

test "two readings in one hour are averaged" {
  notebook = notebook_of([(west, 8, 2394), (west, 8, 2406)])
  expect notebook.height(west)?.metres == 2400
}

test "a tie says nothing about the weather days later" {
  notebook = notebook_of([(station, 6, 990), (station, 9, 1020), (west, 110, 2400)])
  expect notebook.height(west) == notebook_of([(west, 110, 2400)]).height(west)
}

test "the sky that she wrote down makes no difference" {
  notebook = notebook_of([(station, 6, 960), (west, 8, 2418), (east, 14, 2448), (west, 20, 2490)])
  skies = [Sky.storm, :clear, :rain, :overcast]
  other = Notebook(
    List.filled_by(4, at => Reading { ..notebook.readings[at], sky: skies[at] }),
    benchmark,
  )
  expect other.rise(west, east) == notebook.rise(west, east)
  expect other.height(east) == notebook.height(east) and other.drift(11) == notebook.drift(11)
}

type Spot = Int where 0 <= it < 4

test "whatever the readings, those at one place agree once corrected" (
  entries: List<(Spot, Hour, Temperature)>,
) {
  readings = entries.first_items(20).map(((x, hour, temperature)) => {
    Reading { place: Place { x, y: 0 }, time: hour * 60, temperature, sky: :fair }
  })

  notebook = Notebook(readings, benchmark)
  for at, entry in readings {
    own = corrected(entry.raw_height(), notebook.estimate([notebook.term(1.0, at)]))
    expect is_near(notebook.height(entry.place), own.metres, 1)
    expect notebook.rise(entry.place, entry.place) == Estimate { metres: 0, doubt: 0 }

    // Another reading never adds to the doubt.
    expect own.doubt <= doubt_of(Notebook(readings[..=at], benchmark).height(entry.place))
  }
}

// With so few hours, they're often shared.
type Morning = Int where 6 <= it < 9

test "a reading adds a measure just when it's its hour's first at the Station or an earlier camp" (
  entries: List<(Spot, Morning)>,
) {
  visits = entries.first_items(20)
    .sorted_by(((_, hour)) => hour)
    .map(((x, hour)) => { (Place { x, y: 0 }, Hour(hour), 2400) })

  var measures = 0
  for at, (place, hour, _) in visits {
    earlier = visits[..at].filter(visit => visit.0 == place)
    has_level = place == station or not earlier.is_empty()
    if has_level and earlier.all(visit => visit.1 != hour) { measures += 1 }
    expect notebook_of(visits[..=at]).drift_measure_count() == measures
  }
}
