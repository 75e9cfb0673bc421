// The notebook: the drift that it has worked out, and each reading beside its correction.
import extra/tui { Frame }
import ./calendar { Hour, clock_text, day_of, hour_of }
import ./chart { Curve, Scale }
import ./expedition { Expedition }
import ./narration { degrees, place_name }
import ./notebook { Notebook }
import ./page { accent, faint, plain }
import ./prospects
import ./reading { Reading }
import ./thermometer

const marks_row = 2 + chart.height
const table_row = marks_row + 2
const table_room = 8

pub fn draw(trip: Expedition, selected: Size) -> Frame {
  var frame = page.new("Notebook", "Thermometer error ±{degrees(thermometer.stated_error)} °C")
  page.key_help(edit frame, [("↑↓", "choose a reading"), ("Esc", "back")])
  if trip.readings.is_empty() {
    frame.put(1, 2, "The pages are blank.", plain)
    if prospects.can_boil_again(trip) {
      frame.append(" Boil the kettle (b) to take a reading.", plain)
    }

    return frame
  }

  notebook = trip.notebook()
  draw_drift(edit frame, trip, notebook, trip.readings[selected])
  draw_table(edit frame, trip, notebook, selected)
  frame
}

// The notebook's drift, from the start of the survey up to `now`.
pub fn drift_curve(notebook: Notebook, now: Hour) -> Curve {
  Curve { metres: List.filled_by(now + 1, hour => notebook.drift(hour).metres), color: :cyan }
}

fn draw_drift(edit frame: Frame, trip: Expedition, notebook: Notebook, chosen: Reading) {
  now = hour_of(trip.time)
  curves = [drift_curve(notebook, now)]
  doubts = List.filled_by(now + 1, hour => notebook.drift_between(chosen.hour(), hour).doubt)
  frame.put(1, 1, "Drift: the weather's false height. ", page.strong)
  frame.append("Shaded: its doubt, from the chosen reading.", faint)
  frame.put_frame(0, 2, chart.draw(curves, doubts))

  scale = Scale(curves)
  for entry in trip.readings {
    frame.put(scale.column(entry.hour()), marks_row, narration.place_mark(trip, entry.place), plain)
  }

  frame.put(
    scale.column(chosen.hour()),
    marks_row,
    narration.place_mark(trip, chosen.place),
    page.selection,
  )
}

fn draw_table(edit frame: Frame, trip: Expedition, notebook: Notebook, selected: Size) {
  frame.put(
    1,
    table_row,
    " #  When         Place       Sky       Boils at  Reads as   Drift  Corrected",
    accent,
  )
  (first, end) = page.window(selected, trip.readings.size, table_room)
  for at in first..end {
    line = "{at + 1}".pad_start(2) + "  " + table_line(trip, notebook, trip.readings[at])
    frame.put(
      1,
      table_row + 1 + at - first,
      line,
      if at == selected { page.selection } else { plain },
    )
  }

  measures = notebook.drift_measure_count().with_noun("measure", "measures")
  summary = "{trip.readings.size.with_noun("reading", "readings")}, with {measures} of the drift."
  frame.put(1, page.rows - 2, summary, faint)
  if prospects.can_return(trip) { frame.append(" A return in a later hour adds one.", faint) }
}

fn table_line(trip: Expedition, notebook: Notebook, entry: Reading) -> Text {
  height = notebook.height(entry.place) else panic("she boiled there")
  cells = [
    "Day {day_of(entry.time)} {clock_text(entry.time)}",
    place_name(trip, entry.place).pad_end(10),
    entry.sky.title.pad_end(8),
    "{degrees(entry.temperature)} °C",
    "{entry.raw_height()} m".pad_start(8),
    page.signed(entry.raw_height() - height.metres).pad_start(6),
    page.estimate_text(height),
  ]

  cells.join("  ")
}
