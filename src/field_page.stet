// The main page: the map, how things stand, and what has just happened.
import extra/tui { Frame, Style }
import ./calendar { clock_text, day_of }
import ./expedition { Expedition, pack_size }
import ./grid
import ./land { Pass }
import ./map_view
import ./narration
import ./page { accent, faint, plain, strong }

pub const sidebar = map_view.width + 2
pub const message_row = grid.rows + 2

const keys = [
  ("b", "boil"),
  ("g", "gather"),
  ("r", "rest"),
  ("t", "travel"),
  ("p", "plan"),
  ("n", "notebook"),
  ("s", "stake"),
  ("?", "help"),
  ("q", "quit"),
]

pub fn draw(trip: Expedition, message: Str, offered: [(Str, Str)] = keys) -> Frame {
  var frame = page.new("Heights from a Kettle", "Range {trip.seed}")
  frame.put_frame(0, 1, map_view.draw(trip))
  draw_conditions(edit frame, trip)
  draw_passes(edit frame, trip)
  draw_legend(edit frame)
  _ = page.paragraph(edit frame, message_row, message)
  page.key_help(edit frame, offered)
  frame
}

fn draw_conditions(edit frame: Frame, trip: Expedition) {
  day = day_of(trip.time)
  date: Text = if day > calendar.days { "Coach day" } else { "Day {day} of {calendar.days}" }
  frame.put(sidebar, 2, "{date}, {clock_text(trip.time)}", strong)
  frame.put(sidebar, 3, trip.sky().title, plain)
  if calendar.is_dark(trip.time) { frame.append(", night", plain) }
  frame.put(sidebar, 4, narration.place_name(trip, trip.place), plain)
  frame.put(sidebar, 5, "Fuel ", plain)
  frame.append("≡ ".repeat(trip.fuel), accent)
  frame.append("· ".repeat(pack_size - trip.fuel), faint)
  frame.append(
    "{trip.fuel}/{pack_size}",
    if trip.fuel == 0 { Style { color: :red, bold: true } } else { plain },
  )
}

fn draw_passes(edit frame: Frame, trip: Expedition) {
  notebook = trip.notebook()
  frame.put(sidebar, 7, "Passes       metres", faint)
  for number, pass in Pass.all {
    place = trip.land.place_of(pass)
    frame.put(sidebar, 8 + number, "{number + 1} ", accent)
    frame.append(pass.title.pad_end(11), plain)
    if notebook.height(place) is some(height) {
      frame.append(page.estimate_text(height), strong)
    } else {
      frame.append(if trip.has_seen(place) { "sighted" } else { "not found" }, faint)
    }
  }
}

const legend = [
  ("@", map_view.surveyor_style, "  you (arrows walk)"),
  ("u", accent, "  takes a step back"),
  ("×1", map_view.pass_style, " a pass"),
  ("≡≡", map_view.deadwood_style, " deadwood"),
  ("ΔA", map_view.camp_style, " a camp"),
  ("⌂S", map_view.camp_style, " the Station"),
]

fn draw_legend(edit frame: Frame) {
  for at, (glyphs, style, meaning) in legend {
    frame.put(sidebar, 14 + at, glyphs, style)
    frame.append(meaning, faint)
  }
}
