import ./stake_page
import ./surveyors

fn reputations(survey: Expedition) -> List<Reputation> {
  Pass.all.map(pass => {
    var trip = copy survey
    trip.stake(pass)
    reputation(trip, trip.verdict() else panic("she has staked"))
  })
}

test "a guess can be right, but only a survey makes her name" {
  guessed = reputations(Expedition(1))
  expect [Reputation.made, :sound, :dented, :ruined].map(kind => guessed.count(got => got == kind))
    == [0, 1, 1, 3]
  expect any seed in 0..10 { reputations(surveyors.shrewd_survey(seed)).has(:made) }
}

// The page for a survey with no readings, in a range where Raven Col is this far above Wind Gap.
fn report_of_miss(metres: Int) -> Text {
  trip = Expedition(1)
  heights: [thermometer.Height; 5] = [2300 + metres, 2300, 2400, 2420, 2440]
  draw(trip, Verdict(:raven, heights, expedition.truth_of(trip).weather)).text()
}

test "a miss by up to 30 m is a near miss, and a larger one ruins her" {
  expect report_of_miss(30).contains("A near miss.")
  expect report_of_miss(30).contains("Raven Col is 30 m higher than Wind Gap.")
  expect report_of_miss(31).contains("Your reputation is ruined.")
  expect report_of_miss(-15).contains("You were right.")
  expect report_of_miss(-15).contains("Raven Col is the lowest pass.")
}

test "each pass has its first reading, its correction and its true height" {
  var trip = surveyors.shrewd_survey(2)
  choice = each(Pass.all)
  trip.stake(choice)
  verdict = trip.verdict() else panic("she has staked")
  screen = draw(trip, verdict).text()
  for pass in Pass.all {
    place = trip.land.place_of(pass)
    first = trip.readings.filter(entry => entry.place == place)[0]
    height = trip.notebook().height(place) else panic("she boiled on each")
    truth = verdict.heights[Int(pass)]
    line = screen.lines()[7 + Int(pass)]
    expect line.starts_with(" {Int(pass) + 1} {pass.title} ")
    expect line.contains("{first.raw_height()} m  {height.metres} ±{height.doubt}        {truth} m")
    expect line.contains("lowest") == (verdict.heights.min() == truth)
    expect line.contains("your choice") == (pass == choice)
  }
}

test "the chart shows 9 m of false height for each hPa that was missing, over her own curve" {
  trip = surveyors.shrewd_survey(2)
  verdict = expedition.truth_of(trip)
  hours = List.filled_by(trip.time / 60 + 1, hour => hour)
  truth = hours.map(hour => (10_130 - verdict.weather.pressures[hour]) * 9 / 10)
  believed = hours.map(hour => trip.notebook().drift(hour).metres)
  curves = [
    Curve { metres: believed, color: :cyan, is_dotted: true },
    Curve { metres: truth, color: :magenta },
  ]

  expect draw(trip, verdict).runs()[14..14 + chart.height] == chart.draw(curves, []).runs()
}

test "a lead that the weather alone could have made isn't called beyond doubt" {
  var trip = surveyors.hasty_survey(2)
  expect stake_page.draw(trip, :raven).text().contains("the weather alone could")
  trip.stake(:raven)
  screen = draw(trip, trip.verdict() else panic("she has staked")).text()
  expect screen.contains("You were right.") and not screen.contains("beyond doubt")
}
