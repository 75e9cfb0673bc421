import ./surveyors

test "with no readings there's no favorite, and every other pass is a rival" {
  expect favorite(Expedition(1)) is none
  expect rivals(Expedition(1), :ibex) == [:raven, :wind, :monk, :notch]
}

// This isn't so in every range. clearly_above.tests measures how often the player is misled.
test "after shrewd surveys of the first 40 ranges, a pass with no rivals left is the lowest" {
  set_time_limit(120s)
  var certain = 0
  for seed in 0..40 {
    var trip = surveyors.shrewd_survey(seed)
    choice = Pass.all.first_where(pass => rivals(trip, pass).is_empty()) else continue
    certain += 1
    trip.stake(choice)
    expect choice == favorite(trip) and trip.verdict() is some(verdict) and verdict.is_right()
  }

  expect certain >= 10
}
