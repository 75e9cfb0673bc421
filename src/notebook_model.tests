// Works out the notebook's figures another way, and shares none of its arithmetic. The notebook
// takes differences between readings, one tie at a time. This takes each place's height as an
// unknown, and solves for the best unbiased weighting of all the readings at once, which
// statisticians call universal kriging.
import ./calendar { Hour, Minute }
import ./grid { Place }
import ./notebook { Benchmark, Boiling, Estimate, Notebook }
import ./reading { Reading }
import ./surveyors
import ./thermometer { Height, Temperature }
import ./weather { Sky }

// A sum of true heights and of the weather's drifts, each with a sign.
data Question { heights: List<(Place, F64)> = [], drifts: List<(Hour, F64)> = [] }
data Answer { metres: F64, deviation: F64 }

// These figures are the notebook's `swings` and `thermometer_noise`, and change when those do.
const noise_variance = 2.8 * 2.8

fn drift_covariance(one: Hour, other: Hour) -> F64 {
  squared = F64((one - other) * (one - other))
  115.0 * 115.0 * (-squared / (2.0 * 24.0 * 24.0)).exp()
    + 3.0 * 3.0 * (-squared / (2.0 * 6.0 * 6.0)).exp()
}

fn one_if(condition: Bool) -> F64 {
  if condition { 1.0 } else { 0.0 }
}

// Gauss-Jordan elimination. Each row ends with its right-hand side.
fn solve(take rows: List<List<F64>>) -> List<F64> {
  size = rows.size
  for column in 0..size {
    largest = rows[column..].find_max_by(row => row[column].abs()) else panic("there's a row")
    rows.swap(column, column + largest)
    pivot = rows[column].map(value => value / rows[column][column])
    for edit row in rows {
      factor = row[column]
      for at, value in pivot { row[at] -= factor * value }
    }

    rows[column] = pivot
  }

  rows.map(row => row[size])
}

fn answer(readings: [Reading], known: Benchmark, question: Question) -> Answer {
  unknowns = Set.of(readings.map(entry => entry.place)).keys().filter(place => place != known.place)
  sign_of_known = question.heights.sum(((place, sign)) => sign * one_if(place == known.place))

  // The weights make the variance least, and add up at each place to that place's sign.
  var rows = List<List<F64>>(), wanted = List<F64>()
  for at, entry in readings {
    var row = readings.map(other => drift_covariance(entry.time / 60, other.time / 60))
    row[at] += noise_variance
    rows.push(row + unknowns.map(place => one_if(place == entry.place)))
    wanted.push(
      question.drifts.sum(((hour, sign)) => sign * drift_covariance(hour, entry.time / 60))
    )
  }

  for unknown in unknowns {
    rows.push(readings.map(entry => one_if(entry.place == unknown)) + unknowns.map(_ => 0.0))
    wanted.push(question.heights.sum(((place, sign)) => sign * one_if(place == unknown)))
  }

  for at, value in wanted { rows[at].push(value) }
  weights = solve(rows)
  var metres = sign_of_known * F64(known.height)
  for at, entry in readings {
    seeming = (100.0 - F64(entry.temperature) / 100.0) * 300.0
    metres += weights[at] * (seeming - one_if(entry.place == known.place) * F64(known.height))
  }

  var variance = 0.0
  for (one, first) in question.drifts {
    for (other, second) in question.drifts {
      variance += first * second * drift_covariance(one, other)
    }
  }

  for at, value in wanted { variance -= weights[at] * value }
  Answer { metres, deviation: max(variance, 0.0).sqrt() }
}

// The notebook rounds to whole metres, and its doubt is two standard deviations.
fn expect_answer(notebook: Notebook, found: Estimate?, question: Question) {
  estimate = found else panic("she boiled there")
  exact = answer(notebook.readings, notebook.benchmark, question)
  expect (F64(estimate.metres) - exact.metres).abs() <= 0.501
  expect (F64(estimate.doubt) - 2.0 * exact.deviation).abs() <= 0.501
}

fn expect_agreement(notebook: Notebook, from: Hour, to: Hour) {
  places = Set.of(notebook.readings.map(entry => entry.place)).keys()
  for place in places {
    expect_answer(notebook, notebook.height(place), Question { heights: [(place, 1.0)] })
    for base in places {
      rise = Question { heights: [(place, 1.0), (base, -1.0)] }
      expect_answer(notebook, notebook.rise(base, place), rise)
    }
  }

  expect_answer(notebook, notebook.drift(to), Question { drifts: [(to, 1.0)] })
  change = Question { drifts: [(to, 1.0), (from, -1.0)] }
  expect_answer(notebook, notebook.drift_between(from, to), change)
}

test "the figures of whole surveys agree with the model's" {
  seed = each(0..4)
  expect_agreement(surveyors.hasty_survey(seed).notebook(), 6, 30)
  expect_agreement(surveyors.methodical_survey(seed).notebook(), 40, 12)
  expect_agreement(surveyors.shrewd_survey(seed).notebook(), 50, 126)
}

// Spot 0 is the Station.
type Spot = Int where 0 <= it < 4

test "so do those of any readings, in any order" (
  entries: List<(Spot, Minute, Temperature)>,
  station_height: Height,
  from: Hour,
  to: Hour,
) {
  readings = entries.first_items(20).map(((x, time, temperature)) => {
    Reading { place: Place { x, y: 0 }, time, temperature, sky: :fair }
  })

  known = Benchmark { place: Place { x: 0, y: 0 }, height: station_height }
  expect_agreement(Notebook(readings, known), from, to)
}

test "a doubt that's foretold is the one that she gets, whatever the kettle then reads" (
  entries: List<(Spot, Minute, Temperature, Sky)>,
  station_height: Height,
) {
  readings = entries.first_items(20).map(((x, time, temperature, sky)) => {
    Reading { place: Place { x, y: 0 }, time, temperature, sky }
  })

  known = Benchmark { place: Place { x: 0, y: 0 }, height: station_height }
  spots = List.filled_by(4, x => Place { x, y: 0 })
  later = Notebook(readings, known)
  for taken in 0..=readings.size {
    earlier = Notebook(readings[..taken], known)
    boilings = readings[taken..].map(entry => Boiling { place: entry.place, time: entry.time })
    for from in spots {
      for to in spots {
        expect earlier.doubt_after(boilings, from, to) == later.rise(from, to)?.doubt
      }
    }
  }
}
