// Checks how far she can trust the stake page when it puts every other pass "clearly above" hers.
import ./expedition { Expedition, truth_of }
import ./land { Pass }
import ./player { words_of }
import ./stake_page
import ./standings
import ./surveyors { favorite, hasty_survey, methodical_survey, shrewd_survey }
import ./verdict_page

data Tally { given: Int = 0, wrong: Int = 0 }

fn tally(ranges: Int, survey: fn(Int) -> Expedition) -> Tally {
  var advice = Tally {}
  for seed in 0..ranges {
    var trip = survey(seed)
    choice = favorite(trip)
    is_clear = stake_page.draw(trip, choice).text().contains("every other pass clearly above")
    is_right = truth_of(trip).lowest == choice
    if is_clear { advice.given += 1 }
    if is_clear and not is_right { advice.wrong += 1 }

    // The verdict is never surer of her notebook than the stake page was, or less sure.
    trip.stake(choice)
    report = words_of(verdict_page.draw(trip, trip.verdict() else panic("she has staked")).text())
    expect report.contains("Your name is made.") == (is_clear and is_right)
    expect report.contains("beyond doubt") == (is_clear and is_right)
  }

  advice
}

// The page says that its bars cover the truth 19 times in 20, so its advice has to do as well.
fn Tally.is_honest(self) -> Bool { @wrong * 20 <= @given }

test "a surveyor who never goes back isn't given false confidence" {
  set_time_limit(120s)
  expect tally(400, seed => hasty_survey(seed)).is_honest()
}

test "one who returns to the foot of each pass is sometimes told, and can trust it" {
  set_time_limit(120s)
  advice = tally(150, seed => methodical_survey(seed))
  expect advice.given >= 15 and advice.is_honest()
}

test "one who returns to the closest rivals is often told, and can trust it" {
  set_time_limit(120s)
  advice = tally(100, seed => shrewd_survey(seed))
  expect advice.given >= 35 and advice.is_honest()
}

test "in range 1000, the weather puts every other pass above one that isn't the lowest" {
  trip = hasty_survey(1000)
  expect [Pass.raven, :wind, :ibex, :monk].all(pass => {
    standings.rise(trip, :notch, pass) is some(lead) and lead.metres > lead.doubt
  })

  expect truth_of(trip).lowest == :wind and standings.rivals(trip, :notch).has(:wind)
  screen = stake_page.draw(trip, :notch).text()
  expect not screen.contains("clearly") and screen.contains("the weather alone could")
}
