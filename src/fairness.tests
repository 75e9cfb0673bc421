// Plays whole games, to check that the weather matters, that skill beats it, and that the notebook
// can be trusted.
import ./expedition { Expedition }
import ./land { Pass }
import ./surveyors { favorite, hasty_survey, methodical_survey, shrewd_survey }

const games = 60

// `honest` counts the `estimates` whose doubt covered the truth.
data Record { wins: Int = 0, estimates: Int = 0, honest: Int = 0 }

fn record_of(survey: fn(Int) -> Expedition) -> Record {
  var record = Record {}
  for seed in 0..games {
    var trip = survey(seed)
    choice = favorite(trip)
    trip.stake(choice)
    verdict = trip.verdict() else panic("she has staked")
    if verdict.is_right() { record.wins += 1 }

    notebook = trip.notebook()
    for pass in Pass.all.filter(pass => pass != choice) {
      rise = notebook.rise(trip.land.place_of(choice), trip.land.place_of(pass)) else continue
      truth = verdict.heights[Int(pass)] - verdict.heights[Int(choice)]
      record.estimates += 1
      if (rise.metres - truth).abs() <= rise.doubt { record.honest += 1 }
    }
  }

  record
}

// The notebook aims at 19 in 20, and 60 games can't measure that more closely than this.
fn Record.is_honest(self) -> Bool { @estimates > 3 * games and @honest * 100 >= @estimates * 88 }

test "the weather often fools a surveyor who never goes back" {
  set_time_limit(120s)
  record = record_of(seed => hasty_survey(seed))
  expect record.wins * 100 <= games * 55 and record.is_honest()
}

test "returning to the foot of each pass wins most games" {
  set_time_limit(120s)
  record = record_of(seed => methodical_survey(seed))
  expect record.wins * 100 >= games * 65 and record.is_honest()
}

test "returning to the closest rivals wins nearly all" {
  set_time_limit(120s)
  record = record_of(seed => shrewd_survey(seed))
  expect record.wins * 100 >= games * 85 and record.is_honest()
}
