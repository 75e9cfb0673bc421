// Checks that the player can rely on what she's told, such as that a pass is clearly the lowest.
import ./calendar
import ./expedition { Expedition, moved_to, truth_of }
import ./field_page
import ./grid
import ./narration
import ./notebook { Notebook }
import ./notebook_page
import ./player { words_of }
import ./reading { Reading }
import ./stake_page
import ./standings
import ./surveyors { favorite, hasty_survey, methodical_survey, shrewd_survey }
import ./verdict_page
import ./land { Pass }

data Tally { given: Int = 0, wrong: Int = 0 }

fn tally(ranges: Int, survey: fn(Int) -> Expedition) -> Tally {
  var advice = Tally {}
  for seed in 0..ranges {
    var trip = survey(seed)
    choice = favorite(trip)
    is_clear = stake_page.draw(trip, choice).text().contains("every other pass clearly above")
    is_right = truth_of(trip).lowest == choice
    if is_clear { advice.given += 1 }
    if is_clear and not is_right { advice.wrong += 1 }

    // The verdict is never surer of her notebook than the stake page was, or less sure.
    trip.stake(choice)
    report = words_of(verdict_page.draw(trip, trip.verdict() else panic("she has staked")).text())
    expect report.contains("Your name is made.") == (is_clear and is_right)
    expect report.contains("beyond doubt") == (is_clear and is_right)
  }

  advice
}

// The page says that its bars cover the truth 19 times in 20, so its advice has to do as well.
fn Tally.is_honest(self) -> Bool { @wrong * 20 <= @given }

test "a surveyor who never goes back isn't given false confidence" {
  set_time_limit(120s)
  expect tally(400, seed => hasty_survey(seed)).is_honest()
}

test "one who returns to the foot of each pass is sometimes told, and can trust it" {
  set_time_limit(120s)
  advice = tally(150, seed => methodical_survey(seed))
  expect advice.given >= 15 and advice.is_honest()
}

test "one who returns to the closest rivals is often told, and can trust it" {
  set_time_limit(120s)
  advice = tally(100, seed => shrewd_survey(seed))
  expect advice.given >= 35 and advice.is_honest()
}

test "in range 1000, the weather puts every other pass above one that isn't the lowest" {
  trip = hasty_survey(1000)
  expect [Pass.raven, :wind, :ibex, :monk].all(pass => {
    standings.rise(trip, :notch, pass) is some(lead) and lead.metres > lead.doubt
  })

  expect truth_of(trip).lowest == :wind and standings.rivals(trip, :notch).has(:wind)
  screen = stake_page.draw(trip, :notch).text()
  expect not screen.contains("clearly") and screen.contains("the weather alone could")
}

// Tries a rest on a copy.
pub fn has_time_after_rest(trip: Expedition) -> Bool {
  var rested = copy trip
  rested.rest() catch _ { return false }
  not rested.is_over()
}

fn expect_timely_message(trip: Expedition, message: Str) {
  screen = words_of(field_page.draw(trip, narration.with_warning(trip, message)).text())
  has_time = has_time_after_rest(trip)
  expect has_time or not (screen.contains("before and after") or screen.contains("again later"))
  expect screen.contains("ends the survey.") == (not has_time and not trip.is_over())
}

test "she's only told to do what there's time for, and is warned before she sleeps it away" {
  set_time_limit(120s)
  start = Expedition(1)
  var trip = moved_to(start, start.land.place_of(:wind))
  for _ in 0..each(1..4) { _ = trip.boil() }
  loop {
    has_time = has_time_after_rest(trip)
    here = narration.surroundings(trip)
    expect_timely_message(trip, "You rest for 1 h. {here}")
    expect here.contains("before and after") == (has_time and calendar.is_dark(trip.time))
    expect words_of(stake_page.draw(trip, :wind).text()).contains("then the other") == has_time
    if trip.is_over() { break }

    // A return, the Station and a new camp each have their own message.
    for place in [trip.place, trip.land.station, trip.land.deadwood[0]] {
      var boiled = moved_to(trip, place)
      entry = boiled.boil()
      expect_timely_message(boiled, narration.boiling(boiled, entry))
    }

    trip.rest()
  }
}

// Whether this reading, with only the one before it there, makes the drift any surer.
fn narrows_drift(trip: Expedition, before: Reading, entry: Reading) -> Bool {
  known = trip.notebook().benchmark
  doubts = [Notebook([before], known), Notebook([before, entry], known)].map(notebook => {
    notebook.drift_between(before.hour(), entry.hour()).doubt
  })

  doubts[1] < doubts[0]
}

type Pause = at_once | stroll | rest

test "a return is called a measure of the drift just when it is one" (pauses: List<Pause>) {
  var trip = Expedition(1), measures = 0
  trip.step_for_good(:east)
  var before = trip.boil()
  for pause in pauses.first_items(3) {
    match pause {
      :at_once => {}
      :stroll => for way in [grid.Direction.east, :west] { trip.step_for_good(way) }
      :rest => trip.rest()
    }

    entry = trip.boil()
    is_measure = narrows_drift(trip, before, entry)
    if is_measure { measures += 1 }
    expect narration.boiling(trip, entry).contains("measure of the drift") == is_measure
    expect notebook_page.draw(trip, 0).text().contains("with {measures} measure")
    before = entry
  }
}
