import ./player { words_of }
import ./surveyors

test "each reading is shown as she took it, beside the notebook's correction" {
  trip = surveyors.methodical_survey(each(1..4))
  notebook = trip.notebook()
  for at, entry in trip.readings {
    height = notebook.height(entry.place) else panic("she boiled there")
    seeming = (10_000 - entry.temperature) * 3
    drift = seeming - height.metres
    cells = [
      "{at + 1} Day {entry.time / 1440 + 1}",
      "{(entry.time / 60 % 24).zero_pad(2)}:{(entry.time % 60).zero_pad(2)}",
      "{place_name(trip, entry.place)} {entry.sky.title}",
      "{(F64(entry.temperature) / 100.0).to_fixed(2)} °C {seeming} m",
      "{if drift > 0 { "+" } else { "" }}{drift} {height.metres} ±{height.doubt}",
    ]

    expect draw(trip, at).text().lines().any(line => words_of(line) == cells.join(" "))
  }
}

test "the chart shows the drift, shaded with its doubt from the chosen reading" {
  trip = surveyors.shrewd_survey(2)
  selected = each(0, 5)
  notebook = trip.notebook()
  hours = List.filled_by(trip.time / 60 + 1, hour => hour)
  curve = Curve { metres: hours.map(hour => notebook.drift(hour).metres), color: :cyan }
  doubts = hours.map(hour => notebook.drift_between(trip.readings[selected].time / 60, hour).doubt)
  expect draw(trip, selected).runs()[2..2 + chart.height] == chart.draw([curve], doubts).runs()
}
