import ./surveyors

test "each pass is listed with the notebook's height for it" {
  trip = surveyors.shrewd_survey(each(1..4))
  screen = draw(trip, "").text()
  for pass in Pass.all {
    height = trip.notebook().height(trip.land.place_of(pass)) else panic("she boiled on each")
    expect screen.contains("{pass.title.pad_end(11)}{height.metres} ±{height.doubt}")
  }
}
