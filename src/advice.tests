// Measures how often the stake page is wrong when it says that a pass is clearly the lowest.
import ./expedition { Expedition, truth_of }
import ./stake_page
import ./standings
import ./surveyors { favorite, hasty_survey, methodical_survey, shrewd_survey }

data Tally { given: Int = 0, wrong: Int = 0 }

fn tally(ranges: Int, survey: fn(Int) -> Expedition) -> Tally {
  var advice = Tally {}
  for seed in 0..ranges {
    trip = survey(seed)
    choice = favorite(trip)
    if stake_page.draw(trip, choice).text().contains("every other pass clearly above") {
      advice.given += 1
      if truth_of(trip).lowest != choice { advice.wrong += 1 }
    }
  }

  advice
}

// The page says that its bars cover the truth 19 times in 20, so its advice has to do as well.
fn Tally.is_honest(self) -> Bool { @wrong * 20 <= @given }

test "a surveyor who never goes back isn't given false confidence" {
  set_time_limit(120s)
  expect tally(400, seed => hasty_survey(seed)).is_honest()
}

test "one who returns to the foot of each pass is sometimes told, and can trust it" {
  set_time_limit(120s)
  advice = tally(150, seed => methodical_survey(seed))
  expect advice.given >= 15 and advice.is_honest()
}

test "one who returns to the closest rivals is often told, and can trust it" {
  set_time_limit(120s)
  advice = tally(100, seed => shrewd_survey(seed))
  expect advice.given >= 35 and advice.is_honest()
}

test "in range 1000, the weather puts every other pass above one that isn't the lowest" {
  trip = hasty_survey(1000)
  expect standings.rivals(trip, :notch).is_empty() and truth_of(trip).lowest == :wind
  screen = stake_page.draw(trip, :notch).text()
  expect not screen.contains("clearly") and screen.contains("the weather alone could")
}
