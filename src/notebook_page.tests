import ./grid
import ./player { game_after, render, words_of }
import ./surveyors

test "each reading is shown as she took it, beside the notebook's correction" {
  trip = surveyors.methodical_survey(each(1..4))
  notebook = trip.notebook()
  for at, entry in trip.readings {
    height = notebook.height(entry.place) else panic("she boiled there")
    seeming = (10_000 - entry.temperature) * 3
    drift = seeming - height.metres
    cells = [
      "{at + 1} Day {entry.time / 1440 + 1}",
      "{(entry.time / 60 % 24).zero_pad(2)}:{(entry.time % 60).zero_pad(2)}",
      "{place_name(trip, entry.place)} {entry.sky.title}",
      "{(F64(entry.temperature) / 100.0).to_fixed(2)} °C {seeming} m",
      "{if drift > 0 { "+" } else { "" }}{drift} {height.metres} ±{height.doubt}",
    ]

    expect draw(trip, at).text().lines().any(line => words_of(line) == cells.join(" "))
  }
}

test "the chart shows the drift, shaded with its doubt from the chosen reading" {
  trip = surveyors.shrewd_survey(2)
  selected = each(0, 5)
  notebook = trip.notebook()
  hours = List.filled_by(trip.time / 60 + 1, hour => hour)
  curve = Curve { metres: hours.map(hour => notebook.drift(hour).metres), color: :cyan }
  doubts = hours.map(hour => notebook.drift_between(trip.readings[selected].time / 60, hour).doubt)
  expect draw(trip, selected).runs()[2..2 + chart.height] == chart.draw([curve], doubts).runs()
}

// The numbers of the readings that the table shows, and of those that it shows as chosen.
fn listed(frame: Frame) -> (List<Int>, List<Int>) {
  var shown = List<Int>(), chosen = List<Int>()
  for row in table_row + 1..page.rows - 2 {
    number = frame.text().lines()[row].words().first()?.to_int() else continue
    shown.push(number)
    if frame.runs()[row].any(run => run.style == page.selection) { chosen.push(number) }
  }

  (shown, chosen)
}

test "a notebook that's longer than its page scrolls to keep the chosen reading in view" {
  var game = game_after(1, "bbbb" + "t\rgb".repeat(5))
  newest = render(edit game, "n")
  expect listed(newest) == ([2, 3, 4, 5, 6, 7, 8, 9], [9])
  expect render(edit game, "j").runs() == newest.runs()
  expect listed(render(edit game, "kkk")) == ([2, 3, 4, 5, 6, 7, 8, 9], [6])
  expect listed(render(edit game, "k")) == ([1, 2, 3, 4, 5, 6, 7, 8], [5])

  oldest = render(edit game, "kkkk")
  expect listed(oldest) == ([1, 2, 3, 4, 5, 6, 7, 8], [1])
  expect render(edit game, "k").runs() == oldest.runs()
}

// Whether this reading, with only the one before it there, makes the drift any surer.
fn narrows_drift(trip: Expedition, before: Reading, entry: Reading) -> Bool {
  known = trip.notebook().benchmark
  doubts = [Notebook([before], known), Notebook([before, entry], known)].map(notebook => {
    notebook.drift_between(before.hour(), entry.hour()).doubt
  })

  doubts[1] < doubts[0]
}

type Pause = at_once | stroll | rest

test "a return is called a measure of the drift just when it is one" (pauses: List<Pause>) {
  var trip = Expedition(1), measures = 0
  trip.step_for_good(:east)
  var before = trip.boil()
  for pause in pauses.first_items(3) {
    match pause {
      :at_once => {}
      :stroll => for way in [grid.Direction.east, :west] { trip.step_for_good(way) }
      :rest => trip.rest()
    }

    entry = trip.boil()
    is_measure = narrows_drift(trip, before, entry)
    if is_measure { measures += 1 }
    expect narration.boiling(trip, entry).contains("measure of the drift") == is_measure
    expect draw(trip, 0).text().contains("with {measures} measure")
    before = entry
  }
}
