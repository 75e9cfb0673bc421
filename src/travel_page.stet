// The map, with a list of places to walk to and the way to the one that's selected.
import extra/tui { Frame }
import ./calendar
import ./expedition { Expedition }
import ./field_page { message_row, sidebar }
import ./map_view
import ./narration { duration }
import ./page
import ./routes
import ./travel { Destination }

const list_row = 3
const list_room = 16

pub fn draw(trip: Expedition, selected: Size) -> Frame {
  goals = travel.destinations(trip)
  var frame = page.new("Travel", "It's {calendar.clock_text(trip.time)}")
  frame.put_frame(0, 1, map_view.draw(trip, goals[selected].route.steps))
  frame.put(sidebar, list_row - 1, "Walk to", page.faint)
  (first, end) = page.window(selected, goals.size, list_room)
  for at in first..end {
    line = goals[at].name.pad_end(10) + duration(goals[at].route.minutes).pad_start(12)
    frame.put(
      sidebar,
      list_row + at - first,
      line,
      if at == selected { page.selection } else { page.plain },
    )
  }

  _ = page.paragraph(edit frame, message_row, outlook(trip, goals[selected]))
  page.key_help(edit frame, [("↑↓", "choose"), ("Enter", "walk there"), ("Esc", "back")])
  frame
}

fn outlook(trip: Expedition, goal: Destination) -> Text {
  time = routes.arrival(trip, goal.route) else return "Night will stop you on the way."
  "You would arrive at {calendar.clock_text(time)}."
}
