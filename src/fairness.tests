// Plays whole games, to check that the weather matters, that skill beats it, and that the notebook
// can be trusted.
import ./expedition { Expedition }
import ./land { Pass }
import ./notebook { Estimate }
import ./surveyors { favorite, hasty_survey, methodical_survey, round_trip_survey, shrewd_survey }

const games = 60

// `honest` counts the `estimates` whose doubt covered the truth. Those are the differences from her
// favorite, while the errors are for every pass and every pair of passes.
data Record {
  wins: Int = 0,
  estimates: Int = 0,
  honest: Int = 0,
  height_errors: List<F64> = [],
  rise_errors: List<F64> = [],
}

// In the standard deviations that the notebook stated, of which a doubt is two.
fn error_of(estimate: Estimate, truth: Int) -> F64 {
  2.0 * F64(estimate.metres - truth) / F64(estimate.doubt)
}

// This is 1 if the doubts are just right, more if they're too bold, and less if too cautious.
fn typical(errors: [F64]) -> F64 {
  (errors.sum(error => error * error) / F64(errors.size)).sqrt()
}

fn record_of(survey: fn(Int) -> Expedition) -> Record {
  var record = Record {}
  for seed in 0..games {
    var trip = survey(seed)
    choice = favorite(trip)
    trip.stake(choice)
    verdict = trip.verdict() else panic("she has staked")
    if verdict.is_right() { record.wins += 1 }

    notebook = trip.notebook()
    for pass in Pass.all.filter(pass => pass != choice) {
      rise = notebook.rise(trip.land.place_of(choice), trip.land.place_of(pass)) else continue
      truth = verdict.heights[Int(pass)] - verdict.heights[Int(choice)]
      record.estimates += 1
      if (rise.metres - truth).abs() <= rise.doubt { record.honest += 1 }
    }

    for at, place in trip.land.passes {
      height = notebook.height(place) else continue
      record.height_errors.push(error_of(height, verdict.heights[at]))
      for west, base in trip.land.passes[..at] {
        rise = notebook.rise(base, place) else continue
        record.rise_errors.push(error_of(rise, verdict.heights[at] - verdict.heights[west]))
      }
    }
  }

  record
}

// The notebook aims at 19 in 20, and 60 games can't measure that more closely than this.
fn Record.is_honest(self) -> Bool { @estimates > 3 * games and @honest * 100 >= @estimates * 88 }

// A doubt that's too wide is no more honest than one that's too narrow. After returns, those of the
// heights themselves are known to be cautious.
fn Record.expect_fitting_doubts(self) {
  expect 0.75 <= typical(@rise_errors) <= 1.2
  expect 0.55 <= typical(@height_errors) <= 1.1
  expect @height_errors.count(error => error.abs() <= 2.0) * 20 >= @height_errors.size * 19
}

test "the weather often fools a surveyor who never goes back" {
  set_time_limit(120s)
  record = record_of(seed => hasty_survey(seed))
  expect record.wins * 100 <= games * 55 and record.is_honest()
  record.expect_fitting_doubts()
}

test "with readings at the Station, the heights themselves have fitting doubts" {
  set_time_limit(120s)
  record = record_of(seed => round_trip_survey(seed))
  expect record.is_honest()
  expect 0.75 <= typical(record.height_errors) <= 1.2 and 0.75 <= typical(record.rise_errors) <= 1.2
}

test "returning to the foot of each pass wins most games" {
  set_time_limit(120s)
  record = record_of(seed => methodical_survey(seed))
  expect record.wins * 100 >= games * 65 and record.is_honest()
  record.expect_fitting_doubts()
}

test "returning to the closest rivals wins nearly all" {
  set_time_limit(120s)
  record = record_of(seed => shrewd_survey(seed))
  expect record.wins * 100 >= games * 85 and record.is_honest()
  record.expect_fitting_doubts()
}
