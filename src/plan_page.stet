// The plan: when each stop would begin, and the fuel and the doubts that it would leave.
import extra/tui { Frame, Style }
import ./calendar { Minute, clock_text, day_of }
import ./expedition { Expedition, pack_size }
import ./grid { Place }
import ./land { Pass }
import ./narration
import ./page { accent, faint, plain, strong }
import ./plan { Obstacle, Plan, Stop, max_stops }
import ./prospects
import ./standings

const table_row = 4
const stops_row = table_row + 3
const legend_row = stops_row + max_stops + 1
const message_row = legend_row + 3

// The other four passes each have a column, whose figures are right-aligned in `cell_width`.
const time_column = 20
const passes_column = 36
const cell_width = 10

const alarm = Style { color: :red, bold: true }

// `refusal` is why the last stop wasn't added.
pub fn draw(trip: Expedition, planned: Plan, choice: Pass, refusal: Obstacle?) -> Frame {
  var frame = page.new("Plan your next boilings", "Planning is free")
  frame.put(1, 2, "How far each pass lies above ", plain)
  frame.append(" {choice.title} ", page.selection)
  frame.append(", and the doubt after each stop.", plain)

  others = Pass.all.filter(pass => pass != choice)
  frame.put(1, table_row, "Stop", accent)
  frame.put(time_column, table_row, "Begins      Fuel", accent)
  draw_cells(edit frame, table_row, others.map(pass => Text(pass.title)), accent)
  draw_today(edit frame, trip, choice, others)
  draw_stops(edit frame, trip, planned, choice, others)
  _ = page.paragraph(
    edit frame,
    legend_row,
    "A dash: one of the two passes would have no reading. 2N 3E: squares from where you stand. You sleep wherever night stops a walk or a gathering.",
    faint,
  )
  if refusal is some(obstacle) {
    frame.put(1, message_row, "Not added. {obstacle.message}", alarm)
  }

  draw_keys(edit frame)
  frame
}

fn draw_today(edit frame: Frame, trip: Expedition, choice: Pass, others: [Pass]) {
  differences = others.map(pass => {
    rise = standings.rise(trip, choice, pass) else return doubt_text(none)
    "{page.signed(rise.metres)} {doubt_text(rise.doubt)}"
  })

  frame.put(1, table_row + 1, "Now", strong)
  frame.put(time_column, table_row + 1, time_and_fuel(trip.time, trip.fuel), strong)
  draw_cells(edit frame, table_row + 1, differences, strong)
  frame.put(1, table_row + 2, "─".repeat(page.columns - 2), faint)
}

fn draw_stops(edit frame: Frame, trip: Expedition, planned: Plan, choice: Pass, others: [Pass]) {
  if planned.stops.is_empty() {
    frame.put(1, stops_row, "No stops yet.", faint)
    if prospects.can_boil_again(trip) {
      frame.append(" Add up to {max_stops} with the keys below.", faint)
    }
  }

  schedule = planned.schedule(trip)
  legs = schedule.legs
  for at, leg in legs {
    row = stops_row + at
    doubts = others.map(pass => doubt_text(plan.doubt_after(trip, legs[..=at], choice, pass)))
    frame.put(1, row, "{action_name(leg.stop)} {whereabouts(trip, leg.place)}", plain)
    frame.put(time_column, row, time_and_fuel(leg.begins, leg.fuel), plain)
    draw_cells(edit frame, row, doubts, plain)
  }

  // From an impossible stop on, there's no telling where she'd be unless a stop names its place.
  for at in legs.size..planned.stops.size {
    stop = planned.stops[at]
    frame.put(1, stops_row + at, action_name(stop), faint)
    if stop is :boil_at(site) and site.place(trip) is some(place) {
      frame.append(" {whereabouts(trip, place)}", faint)
    }
  }

  if schedule.obstacle is some(obstacle) {
    frame.put(time_column, stops_row + legs.size, obstacle.message, alarm)
  }
}

fn draw_cells(edit frame: Frame, row: Int, cells: [Text], style: Style) {
  for at, cell in cells {
    frame.put(passes_column + at * (cell_width + 1), row, cell.pad_start(cell_width), style)
  }
}

fn draw_keys(edit frame: Frame) {
  boiling = [
    ("1-5", "boil on that pass"),
    ("0", "at the Station"),
    ("A-Z", "at that camp"),
    ("b", "on the spot"),
  ]
  others = [
    ("g", "fetch the nearest deadwood"),
    ("r", "rest"),
    ("Backspace", "remove the last"),
    ("x", "remove all"),
  ]
  page.key_help(edit frame, boiling, page.rows - 3)
  page.key_help(edit frame, others, page.rows - 2)
  page.key_help(edit frame, [
    ("←→", "compare with another pass"),
    ("Enter", "carry out the first stop"),
    ("Esc", "back"),
  ])
}

table action_name(stop: Stop) -> Str {
  :boil_at(_) or :boil => "Boil"
  :gather              => "Deadwood"
  :rest                => "Rest"
}

fn whereabouts(trip: Expedition, place: Place) -> Text {
  if narration.proper_name(trip, place) is some(name) { return "at {name}" }
  if place == trip.place { return "here" }

  (south, east) = (place.y - trip.place.y, place.x - trip.place.x)
  var parts = List<Text>()
  if south != 0 {
    parts.push("{south.abs()}{if south > 0 { "S" } else { "N" }}")
  }

  if east != 0 { parts.push("{east.abs()}{if east > 0 { "E" } else { "W" }}") }
  parts.join(" ")
}

fn time_and_fuel(time: Minute, fuel: Int) -> Text {
  "Day {day_of(time)} {clock_text(time)}  {fuel}/{pack_size}"
}

// These are 4 cells wide, so that they line up.
fn doubt_text(doubt: Size?) -> Text {
  if doubt is some(metres) { "±" + "{metres}".pad_end(3) } else { " -  " }
}
