// Puts the current page in the middle of the terminal, and passes keys to the app.
import extra/term_ui as ui
import extra/tui { Event, Frame, Key }
import ./app { App, Page }
import ./expedition { Expedition }
import ./field_page
import ./help_page
import ./narration
import ./notebook_page
import ./page
import ./plan_page
import ./stake_page
import ./travel_page
import ./verdict_page

// She can only play what she can see, so a window that's too small takes no keys.
pub fn show(edit app: App) {
  // Only a key moves the clock, so a page can't take a copy on to weather that hasn't come.
  claim never uses Expedition.step_for_good except [App.press]
  claim never uses Expedition.rest except [App.press]
  claim never uses Expedition.gather except [App.press]

  ui.with_size((columns, rows) => {
    if columns < page.columns or rows < page.rows { ask_for_room() } else { play(edit app) }
  })
}

fn ask_for_room() {
  ui.canvas((edit frame) => {
    frame.put(0, 0, "Enlarge the window", page.plain)
    frame.put(0, 1, "to {page.columns} by {page.rows}.", page.plain)
    frame.put(0, 2, "Ctrl-C quits.", page.faint)
  })
}

// A terminal sends Alt and a key just as it sends Esc and then that key, so both count as Esc
// alone. Some send Ctrl-H for Backspace, which only the plan page uses.
fn key_of(event: Event, shown: Page) -> Key? {
  match event {
    :key(key, :plain) => key
    :key(:char('h'), :ctrl) if shown is :plan(_, _) => :backspace
    :key(_, mods) if mods.has_alt => :escape
    else => none
  }
}

fn play(edit app: App) {
  ui.on_event(event => {
    claim App.press.calls.size <= 1

    // A key with Alt, or any other modifier, never reaches the game as anything but Esc, except
    // that Ctrl-H is Backspace on the plan page.
    claim before App.press(game, pressed) {
      pressed is :escape
        or event is :key(_, :plain)
        or (event is :key(:char('h'), :ctrl) and game.page is :plan(_, _) and pressed is :backspace)
    }

    key = key_of(event, app.page) else return false
    if not app.has_quit { app.press(key) }
    if app.has_quit { ui.quit() }
    true
  })

  ui.canvas((edit frame) => {
    claim App.press.calls.size == 0

    left = (frame.columns - page.columns) / 2
    frame.put_frame(left, (frame.rows - page.rows) / 2, current_page(app))
  })
}

pub fn current_page(app: App) -> Frame {
  // Drawing can't try a key on a copy of the game.
  claim never uses App.press

  // From dusk on the fifth day until her time is up, the map's message ends with the warning.
  claim before field_page.draw(_, message, _) {
    if app.page is :field and (4 * 24 + 20) * 60 <= app.trip.time < (5 * 24 + 6) * 60 {
      message.ends_with("Sleeping (r) now ends the survey.")
    }
  }

  match app.page {
    :field if app.trip.verdict() is some(verdict) => verdict_page.draw(app.trip, verdict)
    :help => help_page.draw()
    :quitting => field_page.draw(app.trip, "Abandon the survey? It won't be saved.", [
      ("y", "quit"),
      ("n", "carry on"),
    ])
    :stake(choice) => stake_page.draw(app.trip, choice)
    :field => field_page.draw(app.trip, narration.with_warning(app.trip, app.message))
    :travel(selected) => travel_page.draw(app.trip, selected)
    :plan(choice, refusal) => plan_page.draw(app.trip, app.plan, choice, refusal)
    :notebook(selected) => notebook_page.draw(app.trip, selected)
  }
}
